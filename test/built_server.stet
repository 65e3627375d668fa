// Starts the built server, and talks to it, for the scripts in this folder.
import exec
import net
import settings
import tasks
import unix

// A running server, and a connection to it.
pub type Server {
  process: exec.Child,
  port: net.Port,
  socket: net.Conn,
  pub readonly last_id: Int = 0,  // The number of the last sheet that it took.
}

// `memory` is a limit such as "16M". No server can be given less than that.
pub fn start(memory: Setting? = none) -> Server {
  program = Env.get("PROGRAM") else panic("PROGRAM isn't set")
  port = settings.port("PORT") else panic("PORT isn't set")
  var options = exec.Start { output: :pipe, error: :inherit }
  if memory is some(value) {
    options.settings.push(exec.EnvVar { name: "STET_MEMORY", value })
  }

  command = exec.any_program(program, ["--listen", "127.0.0.1:{port}"])
  :started(process) = exec.start(command, options) else panic("the server didn't start")
  if Exec.stream(process, :output)?.next() is none { panic("the server didn't start") }
  Server { process, port, socket: net.connect("127.0.0.1", port) }
}

pub fn Server.stop(take self) {
  // On Windows, :term is a kill.
  stopped = exec.stop(@process, :term, 10s)
  if stopped is not :exited(0) and Process.system() is not :windows {
    panic("the server didn't stop cleanly")
  }
}

// ## Requests

// Opens a connection for another caller.
pub fn Server.connect(self) -> net.Conn { net.connect("127.0.0.1", @port) }

pub fn ask_on(socket: net.Conn, request: Str) -> Text {
  socket.add("{request}\n".bytes)
  var reply = List<u8>()
  while not reply.ends_with("\n") { reply.append(socket.next() else panic("the server hung up")) }
  reply.utf8_lossy().trim()
}

fn check_on(socket: net.Conn, request: Str, expected: Str) {
  reply = ask_on(socket, request)
  if reply != expected {
    panic("{request.first_bytes(20)} got {reply.first_bytes(200)}")
  }
}

pub fn Server.ask(self, request: Str) -> Text { ask_on(@socket, request) }

pub fn Server.check(self, request: Str, expected: Str) { check_on(@socket, request, expected) }

// Several callers run the same script at once. 16 MB has room for 8 connections.
pub fn Server.check_at_once(self, script: [(Str, Str)]) {
  _ = tasks.map_index(6, _ => {
    socket = @connect()
    for (request, expected) in script { check_on(socket, request, expected) }
  })
}

// ## Loading

// 64 by 256. Against `FORM 1:1`, its answer is A.
pub fn large_sheet() -> Text { "99{"0".repeat(62)}{"/{"0".repeat(64)}".repeat(255)}" }

// Loads one sheet or a stuck pair. Returns the first one's number, or none if the server is full.
fn Server.try_load(edit self, grids: [Str]) -> Int? {
  reply = @ask("LOAD {grids.join(" ")}")
  if reply == "ERR full" { return none }
  id = @last_id + 1
  below = if grids.size == 2 { " with={id + 1}" } else { "" }
  if reply != "OK sheet={id}{below}" { panic("a load got {reply}") }
  @last_id += grids.size
  id
}

pub fn Server.load(edit self, grids: [Str]) -> Int {
  @try_load(grids) else panic("a load got ERR full")
}

// Repeats a load until it's refused, and returns how many sheets that added.
pub fn Server.fill_memory(edit self, grids: [Str], at_least: Int = 0) -> Int {
  before = @last_id
  while @try_load(grids) is not none {}
  added = @last_id - before
  if added < at_least { panic("only {added} sheets were taken") }
  added
}

// Has many callers load a sheet at once, each of them several times.
pub fn Server.load_at_once(edit self, grid: Str, callers: Size, sheets_each: Size) {
  request = "LOAD {grid}"
  replies = tasks.map_index(callers, _ => {
    socket = @connect()
    List.filled_by(sheets_each, _ => ask_on(socket, request))
  })

  expected = List.filled_by(callers * sheets_each, at => "OK sheet={@last_id + at + 1}")
  if replies.flat_map(each => each).sorted() != expected.sorted() { panic("wrong sheet numbers") }
  @last_id += expected.size
}

// ## Moving

pub fn Server.stack(self, id: Int) { @check("STACK {id}", "OK sheet={id} tray=accepted") }

// Sends a STACK that has to divert the sheet.
pub fn Server.divert(self, id: Int) { @check("STACK {id}", "DIVERTED sheet={id} tray=aside") }

pub fn Server.set_aside(self, id: Int) { @check("ASIDE {id}", "OK sheet={id} tray=aside") }

pub fn Server.feed_and_set_aside(self, id: Int) {
  reply = @ask("FEED")
  if not reply.starts_with("OK sheet={id} ") { panic("a feed got {reply}") }
  @set_aside(id)
}

// The sheet has to have one row, whose answer is A.
pub fn Server.feed_and_stack(self, id: Int) {
  @check("FEED", "OK sheet={id} status=clear orientation=upright answers=A erasures=none")
  @stack(id)
}

// ## Listings

// The numbers from `first` to `last`.
pub fn ids(first: Int, last: Int) -> List<Int> {
  List.filled_by(last - first + 1, at => first + at)
}

// The reply to TRAY for these sheets, in this order.
pub fn listing(sheets: [Int], status_of: fn(Int) -> Str) -> Text {
  "OK{sheets.map(id => " {id}={status_of(id)}").join("")}"
}
