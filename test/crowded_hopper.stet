// Fills the built server's memory with mixes of small and large sheets. It has to be able to move
// every sheet that it took to a tray, and to list it there. A small sheet frees next to nothing as
// it leaves the hopper, yet needs room for both.
import exec
import net
import settings
import tasks
import ./built_server { check, fill_memory }

const callers = 6                                    // 16 MB has room for 8 connections.
const memory_limits: List<Setting> = ["16M", "24M"]  // No server can be given less than 16 MB.

// The small sheets that are bound for each tray. A table's room doubles as it grows, so these are
// mostly just past a power of two.
data Mix { accepted: Size, aside: Size }

const mixes: List<Mix> = [
  Mix { accepted: 0, aside: 16_500 },
  Mix { accepted: 19_000, aside: 0 },
  Mix { accepted: 8_300, aside: 8_300 },
  Mix { accepted: 16_400, aside: 2_100 },
]

fn stack_clear(socket: net.Conn, id: Int) {
  check(socket, "FEED", "OK sheet={id} status=clear orientation=upright answers=A erasures=none")
  check(socket, "STACK {id}", "OK sheet={id} tray=accepted")
}

fn listing(first_id: Int, sheets: Size, status: Str) -> Text {
  "OK{List.filled_by(sheets, at => " {first_id + at}={status}").join("")}"
}

// Several callers list both trays at once.
fn check_trays(port: net.Port, mix: Mix) {
  accepted = listing(1, mix.accepted, "clear")
  aside = listing(mix.accepted + 1, mix.aside, "smudged_timing")
  _ = tasks.map_index(callers, _ => {
    socket = net.connect("127.0.0.1", port)
    check(socket, "TRAY accepted", accepted)
    check(socket, "TRAY aside", aside)
  })
}

fn run_batch(port: net.Port, memory: Setting, mix: Mix) {
  server = built_server.start(port, [exec.EnvVar { name: "STET_MEMORY", value: memory }])
  socket = net.connect("127.0.0.1", port)
  small = mix.accepted + mix.aside
  check(socket, "FORM 1:1", "OK")
  for id in 1..=small {
    check(socket, if id <= mix.accepted { "LOAD 990" } else { "LOAD 550" }, "OK sheet={id}")
  }

  var loaded = small + fill_memory(socket)
  if loaded < small + 100 { panic("only {loaded} sheets were taken") }

  for id in 1..=mix.accepted { stack_clear(socket, id) }
  for id in mix.accepted + 1..=small {
    check(socket, "FEED", "OK sheet={id} status=smudged_timing")
    check(socket, "STACK {id}", "DIVERTED sheet={id} tray=aside")
  }

  loaded += fill_memory(socket)
  check_trays(port, mix)
  for id in small + 1..=loaded { stack_clear(socket, id) }
  trays = "accepted={loaded - mix.aside} aside={mix.aside}"
  check(socket, "COUNT", "OK loaded={loaded} hopper=0 path=0 {trays}")
  built_server.stop(server)
}

fn main() {
  port = settings.port("PORT") else panic("PORT isn't set")
  for memory in memory_limits {
    for mix in mixes { run_batch(port, memory, mix) }
  }
}
