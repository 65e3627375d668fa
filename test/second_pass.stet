// Gives every sheet a second pass in a built server whose memory is full. Sheets in the aside tray
// keep their grids, so nothing is freed while the hopper and the trays grow to hold them all.
import exec
import net
import settings
import tasks
import ./built_server { ask, check, fill_memory }

const callers = 6  // 16 MB has room for 8 connections.

// A table's room doubles as it grows. These fit just under a power of two, so the aside tray has to
// double for the large sheets, after the last load.
const small = 16_380

fn set_aside(socket: net.Conn, id: Int) {
  reply = ask(socket, "FEED")
  if not reply.starts_with("OK sheet={id} ") { panic("a feed got {reply}") }
  check(socket, "ASIDE {id}", "OK sheet={id} tray=aside")
}

// Several callers list the tray at once.
fn check_tray(port: net.Port, tray: Str, sheets: [Text]) {
  _ = tasks.map_index(callers, _ => {
    check(net.connect("127.0.0.1", port), "TRAY {tray}", "OK {sheets.join(" ")}")
  })
}

fn settle_and_stack(socket: net.Conn, id: Int) {
  check(
    socket,
    "FEED",
    "OK sheet={id} status=ambiguous orientation=upright answers=? erasures=none",
  )
  reading = "status=settled orientation=upright answers=A erasures=none settled=1"
  check(socket, "SETTLE {id} 1=A", "OK sheet={id} {reading}")
  check(socket, "STACK {id}", "OK sheet={id} tray=accepted")
}

fn main() {
  port = settings.port("PORT") else panic("PORT isn't set")
  server = built_server.start(port, [exec.EnvVar { name: "STET_MEMORY", value: "16M" }])
  socket = net.connect("127.0.0.1", port)
  check(socket, "FORM 1:1", "OK")
  for id in 1..=small {
    check(socket, "LOAD 950", "OK sheet={id}")
    set_aside(socket, id)
  }

  loaded = small + fill_memory(socket)
  if loaded < small + 100 { panic("only {loaded} sheets were taken") }
  for id in small + 1..=loaded { set_aside(socket, id) }

  // They go round again in the opposite order, with the large sheets first.
  for id in reverse 1..loaded + 1 { check(socket, "REFEED {id}", "OK sheet={id}") }
  check(socket, "COUNT", "OK loaded={loaded} hopper={loaded} path=0 accepted=0 aside=0")
  for id in reverse 1..loaded + 1 { set_aside(socket, id) }
  check_tray(port, "aside", List.filled_by(loaded, at => {
    "{loaded - at}={if loaded - at > small { "clear" } else { "ambiguous" }}"
  }))

  for id in 1..=small { check(socket, "REFEED {id}", "OK sheet={id}") }
  for id in 1..=small { settle_and_stack(socket, id) }
  check_tray(port, "accepted", List.filled_by(small, at => "{at + 1}=settled"))
  check(
    socket,
    "COUNT",
    "OK loaded={loaded} hopper=0 path=0 accepted={small} aside={loaded - small}",
  )
  built_server.stop(server)
}
