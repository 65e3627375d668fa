// Runs the built server with little memory, which a simulation doesn't limit. It has to refuse what
// doesn't fit, and keep every sheet that it took.
import exec
import net
import settings
import ./built_server { ask, check, large_sheet }

// 64 MB is enough for neither this many large sheets nor this many callers.
const too_many_sheets = 10_000
const too_many_callers = 200

// Repeats a load until it's refused, and returns how many sheets the machine then has.
fn load_until_full(socket: net.Conn, grids: [Text], already_loaded: Int) -> Int {
  request = "LOAD {grids.join(" ")}"
  var loaded = already_loaded
  while loaded < too_many_sheets {
    reply = ask(socket, request)
    if reply == "ERR full" { return loaded }
    below = if grids.size == 2 { " with={loaded + 2}" } else { "" }
    if reply != "OK sheet={loaded + 1}{below}" { panic("a load got {reply}") }
    loaded += grids.size
  }

  panic("no sheet was refused")
}

fn connect_until_overloaded(port: net.Port, counts: Str) {
  var sockets = List<net.Conn>()
  for _ in 0..too_many_callers {
    socket = net.connect("127.0.0.1", port)
    reply = ask(socket, "COUNT")
    if reply == "ERR overloaded" { return }
    if reply != counts { panic("a count got {reply}") }
    sockets.push(socket)
  }

  panic("no caller was refused")
}

fn main() {
  port = settings.port("PORT") else panic("PORT isn't set")
  server = built_server.start(port, [exec.EnvVar { name: "STET_MEMORY", value: "64M" }])
  socket = net.connect("127.0.0.1", port)
  sheet = large_sheet()

  // The measure of memory isn't exact, so a pair may still fit just after a single sheet didn't.
  singles = load_until_full(socket, [sheet], 0)
  if singles < 1000 { panic("only {singles} sheets were taken") }
  loaded = load_until_full(socket, [sheet, sheet], singles)
  connect_until_overloaded(port, "OK loaded={loaded} hopper={loaded} path=0 accepted=0 aside=0")

  check(socket, "FORM 1:1", "OK")
  for id in 1..=singles {
    check(socket, "FEED", "OK sheet={id} status=clear orientation=upright answers=A erasures=none")
    check(socket, "STACK {id}", "OK sheet={id} tray=accepted")
  }

  paired = loaded - singles
  check(socket, "COUNT", "OK loaded={loaded} hopper={paired} path=0 accepted={singles} aside=0")
  check(socket, "LOAD {sheet} {sheet}", "OK sheet={loaded + 1} with={loaded + 2}")
  built_server.stop(server)
}
