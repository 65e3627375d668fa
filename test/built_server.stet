// Starts the built server, and talks to it, for the scripts in this folder.
import exec
import net
import unix

pub fn start(port: net.Port, take settings: List<exec.EnvVar> = []) -> exec.Child {
  program = Env.get("PROGRAM") else panic("PROGRAM isn't set")
  command = exec.any_program(program, ["--listen", "127.0.0.1:{port}"])
  :started(server) = exec.start(command, exec.Start { output: :pipe, error: :inherit, settings })
    else panic("the server didn't start")
  if Exec.stream(server, :output)?.next() is none { panic("the server didn't start") }
  server
}

pub fn ask(socket: net.Conn, request: Str) -> Text {
  socket.add("{request}\n".bytes)
  var reply = List<u8>()
  while not reply.ends_with("\n") { reply.append(socket.next() else panic("the server hung up")) }
  reply.utf8_lossy().trim()
}

pub fn check(socket: net.Conn, request: Str, expected: Str) {
  reply = ask(socket, request)
  if reply != expected {
    panic("{request.first_bytes(20)} got {reply.first_bytes(200)}")
  }
}

// 64 by 256, with one row.
pub fn large_sheet() -> Text { "99{"0".repeat(62)}{"/{"0".repeat(64)}".repeat(255)}" }

// Loads large sheets until one is refused, and returns how many were taken.
pub fn fill_memory(socket: net.Conn, sheet: Text = large_sheet()) -> Int {
  request = "LOAD {sheet}"
  var loaded = 0
  loop {
    reply = ask(socket, request)
    if reply == "ERR full" { return loaded }
    if not reply.starts_with("OK sheet=") { panic("a load got {reply}") }
    loaded += 1
  }
}

pub fn stop(take server: exec.Child) {
  // On Windows, :term is a kill.
  stopped = exec.stop(server, :term, 10s)
  if stopped is not :exited(0) and Process.system() is not :windows {
    panic("the server didn't stop cleanly")
  }
}
