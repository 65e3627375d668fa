// Fills the built server's memory with mixes of small and large sheets. It has to be able to move
// every sheet that it took to a tray, and to list it there. A small sheet frees next to nothing as
// it leaves the hopper, yet needs room for both.
import ./built_server { ids, large_sheet, listing }

const memory_limits: List<Setting> = ["16M", "24M"]

// The small sheets that are bound for each tray. A table's room doubles as it grows, so these are
// mostly just past a power of two.
data Mix { accepted: Size, aside: Size }

const mixes: List<Mix> = [
  Mix { accepted: 0, aside: 16_500 },
  Mix { accepted: 19_000, aside: 0 },
  Mix { accepted: 8_300, aside: 8_300 },
  Mix { accepted: 16_400, aside: 2_100 },
]

fn run_batch(memory: Setting, mix: Mix) {
  var server = built_server.start(memory)
  small = mix.accepted + mix.aside
  server.check("FORM 1:1", "OK")
  for id in 1..=small {
    _ = server.load([if id <= mix.accepted { "990" } else { "550" }])
  }

  _ = server.fill_memory([large_sheet()], at_least: 100)

  for id in 1..=mix.accepted { server.feed_and_stack(id) }
  for id in mix.accepted + 1..=small {
    server.check("FEED", "OK sheet={id} status=smudged_timing")
    server.divert(id)
  }

  _ = server.fill_memory([large_sheet()])
  server.check_at_once([
    ("TRAY accepted", listing(ids(1, mix.accepted), _ => "clear")),
    ("TRAY aside", listing(ids(mix.accepted + 1, small), _ => "smudged_timing")),
  ])

  loaded = server.last_id
  for id in small + 1..=loaded { server.feed_and_stack(id) }
  trays = "accepted={loaded - mix.aside} aside={mix.aside}"
  server.check("COUNT", "OK loaded={loaded} hopper=0 path=0 {trays}")
  server.stop()
}

fn main() {
  for memory in memory_limits {
    for mix in mixes { run_batch(memory, mix) }
  }
}
