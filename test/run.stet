// Runs the built server, for what a simulation can't show: real sockets, speed and memory. Many
// callers fill the hopper with the largest sheets, and then every sheet is read and stacked.
import exec
import net
import settings
import tasks
import unix

const callers = 100
const sheets = 20_000
const rows = 128

fn ask(socket: net.Conn, request: Str) -> Text {
  socket.add("{request}\n".bytes)
  var reply = List<u8>()
  while not reply.ends_with("\n") { reply.append(socket.next() else panic("the server hung up")) }
  reply.utf8_lossy().trim()
}

fn check(socket: net.Conn, request: Str, expected: Str) {
  reply = ask(socket, request)
  if reply != expected {
    panic("{request.first_bytes(20)} got {reply.first_bytes(200)}")
  }
}

// 64 by 256, and upside down. In every row Z is marked and A to Y are erased, for the longest
// reply.
fn largest_sheet() -> Text {
  row = "{"0".repeat(11)}99{"22".repeat(25)}9"
  List.filled(rows, "{"0".repeat(64)}/{row}").join("/")
}

fn largest_form() -> Text {
  bubbles = List.filled_by(26, at => "{2 * at + 1}-{2 * at + 2}").join(",")
  List.filled(rows, "1:{bubbles}").join(" ")
}

fn longest_reading() -> Text {
  var erasures = List<Text>()
  for row in 1..=rows {
    for letter in "ABCDEFGHIJKLMNOPQRSTUVWXY".chars { erasures.push("{row}{letter}") }
  }

  answers = List.filled(rows, "Z").join(",")
  "status=clear orientation=upside_down answers={answers} erasures={erasures.join(",")}"
}

fn fill_hopper(port: net.Port) {
  request = "LOAD {largest_sheet()}"
  replies = tasks.map_index(callers, _ => {
    socket = net.connect("127.0.0.1", port)
    List.filled_by(sheets / callers, _ => ask(socket, request))
  })

  expected = List.filled_by(sheets, at => "OK sheet={at + 1}")
  if replies.flat_map(each => each).sorted() != expected.sorted() { panic("wrong sheet numbers") }
}

fn stack_every_sheet(socket: net.Conn) {
  reading = longest_reading()
  check(socket, "FORM {largest_form()}", "OK")
  var listing = "OK"
  for id in 1..=sheets {
    check(socket, "FEED", "OK sheet={id} {reading}")
    check(socket, "STACK {id}", "OK sheet={id} tray=accepted")
    listing.add(" {id}=clear")
  }

  check(socket, "TRAY accepted", listing)
  check(socket, "COUNT", "OK loaded={sheets} hopper=0 path=0 accepted={sheets} aside=0")
}

fn main() {
  program = Env.get("PROGRAM") else panic("PROGRAM isn't set")
  port = settings.port("PORT") else panic("PORT isn't set")
  command = exec.any_program(program, ["--listen", "127.0.0.1:{port}"])
  :started(server) = exec.start(command, exec.Start { output: :pipe, error: :inherit })
    else panic("the server didn't start")
  if Exec.stream(server, :output)?.next() is none { panic("the server didn't start") }

  fill_hopper(port)
  socket = net.connect("127.0.0.1", port)
  check(socket, "LOAD 990", "ERR full")
  stack_every_sheet(socket)
  check(socket, "RESET", "OK")
  check(socket, "LOAD {largest_sheet()} {largest_sheet()}", "OK sheet=20001 with=20002")

  // On Windows, :term is a kill.
  stopped = exec.stop(server, :term, 10s)
  if stopped is not :exited(0) and Process.system() is not :windows {
    panic("the server didn't stop cleanly")
  }
}
