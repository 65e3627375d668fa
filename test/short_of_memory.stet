// Runs the built server with little memory, which a simulation doesn't limit. It has to refuse what
// doesn't fit, and keep every sheet that it took.
import net
import ./built_server { Server, ask_on, large_sheet }

// 64 MB is enough for neither this many large sheets nor this many callers.
const too_many_sheets = 10_000
const too_many_callers = 200

fn connect_until_overloaded(server: Server, counts: Str) {
  var sockets = List<net.Conn>()
  for _ in 0..too_many_callers {
    socket = server.connect()
    reply = ask_on(socket, "COUNT")
    if reply == "ERR overloaded" { return }
    if reply != counts { panic("a count got {reply}") }
    sockets.push(socket)
  }

  panic("no caller was refused")
}

fn main() {
  var server = built_server.start("64M")
  sheet = large_sheet()

  // The measure of memory isn't exact, so a pair may still fit just after a single sheet didn't.
  singles = server.fill_memory([sheet], at_least: 1000)
  paired = server.fill_memory([sheet, sheet])
  loaded = singles + paired
  if loaded >= too_many_sheets { panic("{loaded} sheets were taken") }
  connect_until_overloaded(server, "OK loaded={loaded} hopper={loaded} path=0 accepted=0 aside=0")

  server.check("FORM 1:1", "OK")
  for id in 1..=singles { server.feed_and_stack(id) }
  server.check("COUNT", "OK loaded={loaded} hopper={paired} path=0 accepted={singles} aside=0")
  _ = server.load([sheet, sheet])
  server.stop()
}
