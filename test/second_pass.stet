// Gives every sheet a second pass in a built server whose memory is full. Sheets in the aside tray
// keep their grids, so nothing is freed while the hopper and the trays grow to hold them all.
import ./built_server { Server, ids, large_sheet, listing }

// A table's room doubles as it grows. These fit just under a power of two, so the aside tray has to
// double for the large sheets, after the last load.
const small = 16_380

fn settle_and_stack(server: Server, id: Int) {
  server.check("FEED", "OK sheet={id} status=ambiguous orientation=upright answers=? erasures=none")
  reading = "status=settled orientation=upright answers=A erasures=none settled=1"
  server.check("SETTLE {id} 1=A", "OK sheet={id} {reading}")
  server.stack(id)
}

fn main() {
  var server = built_server.start("16M")
  server.check("FORM 1:1", "OK")
  for _ in 0..small {
    id = server.load(["950"])
    server.feed_and_set_aside(id)
  }

  loaded = small + server.fill_memory([large_sheet()], at_least: 100)
  for id in small + 1..=loaded { server.feed_and_set_aside(id) }

  // They go round again in the opposite order, with the large sheets first.
  backward = ids(1, loaded).reversed()
  for id in backward { server.check("REFEED {id}", "OK sheet={id}") }
  server.check("COUNT", "OK loaded={loaded} hopper={loaded} path=0 accepted=0 aside=0")
  for id in backward { server.feed_and_set_aside(id) }
  aside = listing(backward, id => if id > small { "clear" } else { "ambiguous" })
  server.check_at_once([("TRAY aside", aside)])

  for id in 1..=small { server.check("REFEED {id}", "OK sheet={id}") }
  for id in 1..=small { settle_and_stack(server, id) }
  server.check_at_once([("TRAY accepted", listing(ids(1, small), _ => "settled"))])
  trays = "accepted={small} aside={loaded - small}"
  server.check("COUNT", "OK loaded={loaded} hopper=0 path=0 {trays}")
  server.stop()
}
