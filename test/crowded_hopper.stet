// Fills the built server's memory with a mix of small and large sheets. A small sheet frees next to
// nothing as it leaves the hopper, yet needs room in a tray.
import exec
import net
import settings
import ./built_server { ask, check, large_sheet }

const small_sheets = 16_500

// Returns how many sheets were taken.
fn fill_memory(socket: net.Conn) -> Int {
  request = "LOAD {large_sheet()}"
  var loaded = 0
  loop {
    reply = ask(socket, request)
    if reply == "ERR full" { return loaded }
    if not reply.starts_with("OK sheet=") { panic("a load got {reply}") }
    loaded += 1
  }
}

fn main() {
  port = settings.port("PORT") else panic("PORT isn't set")
  server = built_server.start(port, [exec.EnvVar { name: "STET_MEMORY", value: "16M" }])
  socket = net.connect("127.0.0.1", port)
  check(socket, "FORM 1:1", "OK")
  for id in 1..=small_sheets { check(socket, "LOAD 550", "OK sheet={id}") }
  if fill_memory(socket) == 0 { panic("no large sheet was taken") }

  for id in 1..=small_sheets {
    check(socket, "FEED", "OK sheet={id} status=smudged_timing")
    check(socket, "STACK {id}", "DIVERTED sheet={id} tray=aside")
  }

  built_server.stop(server)
}
