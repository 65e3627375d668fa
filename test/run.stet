// Runs the built server, for what a simulation can't show: real sockets, speed and memory. Many
// callers fill the hopper with the largest sheets, and then every sheet is read and stacked.
import net
import settings
import tasks
import ./built_server { ask, check }

const callers = 100
const sheets = 20_000
const rows = 128

// 64 by 256, and upside down. In every row Z is marked and A to Y are erased, for the longest
// reply.
fn largest_sheet() -> Text {
  row = "{"0".repeat(11)}99{"22".repeat(25)}9"
  List.filled(rows, "{"0".repeat(64)}/{row}").join("/")
}

fn largest_form() -> Text {
  bubbles = List.filled_by(26, at => "{2 * at + 1}-{2 * at + 2}").join(",")
  List.filled(rows, "1:{bubbles}").join(" ")
}

fn longest_reading() -> Text {
  var erasures = List<Text>()
  for row in 1..=rows {
    for letter in "ABCDEFGHIJKLMNOPQRSTUVWXY".chars { erasures.push("{row}{letter}") }
  }

  answers = List.filled(rows, "Z").join(",")
  "status=clear orientation=upside_down answers={answers} erasures={erasures.join(",")}"
}

fn fill_hopper(port: net.Port) {
  request = "LOAD {largest_sheet()}"
  replies = tasks.map_index(callers, _ => {
    socket = net.connect("127.0.0.1", port)
    List.filled_by(sheets / callers, _ => ask(socket, request))
  })

  expected = List.filled_by(sheets, at => "OK sheet={at + 1}")
  if replies.flat_map(each => each).sorted() != expected.sorted() { panic("wrong sheet numbers") }
}

fn stack_every_sheet(socket: net.Conn) {
  reading = longest_reading()
  check(socket, "FORM {largest_form()}", "OK")
  var listing = "OK"
  for id in 1..=sheets {
    check(socket, "FEED", "OK sheet={id} {reading}")
    check(socket, "STACK {id}", "OK sheet={id} tray=accepted")
    listing.add(" {id}=clear")
  }

  check(socket, "TRAY accepted", listing)
  check(socket, "COUNT", "OK loaded={sheets} hopper=0 path=0 accepted={sheets} aside=0")
}

// The most work for the rule on stray ink: every bubble is a mark and spills into the gaps beside
// it, and only the last line may have stray ink.
fn feed_spilled_sheets(socket: net.Conn, first_id: Int) {
  ink = "{"9".repeat(52)}{"0".repeat(11)}"
  above_last_row = "9{ink}/0{ink}/".repeat(rows - 1)
  check(socket, "FORM {largest_form()}", "OK")
  check(socket, "LOAD {above_last_row}9{ink}/0{ink}", "OK sheet={first_id}")
  answers = List.filled(rows, "?").join(",")
  reading = "status=ambiguous orientation=upright answers={answers} erasures=none"
  check(socket, "FEED", "OK sheet={first_id} {reading}")
  check(socket, "STACK {first_id}", "DIVERTED sheet={first_id} tray=aside")

  // With the last row blank, the ink below it isn't a spill.
  id = first_id + 1
  check(socket, "LOAD {above_last_row}9{"0".repeat(63)}/0{ink}", "OK sheet={id}")
  check(socket, "FEED", "OK sheet={id} status=stray_ink line=255")
  check(socket, "STACK {id}", "DIVERTED sheet={id} tray=aside")
  check(socket, "TRAY aside", "OK {first_id}=ambiguous {id}=stray_ink")
}

// The largest sheet that a person has to settle in full, and the row with the most cells.
fn settle_largest_sheets(socket: net.Conn, first_id: Int) {
  ink = "{"9".repeat(52)}{"0".repeat(11)}"
  check(socket, "FORM {largest_form()}", "OK")
  check(socket, "LOAD {List.filled(rows, "9{ink}/0{ink}").join("/")}", "OK sheet={first_id}")
  _ = ask(socket, "FEED")
  too_many = List.filled_by(9_500, at => "{at + 1}=Z").join(" ")  // Nearly the longest line.
  check(socket, "SETTLE {first_id} {too_many}", "ERR bad_row")
  decisions = List.filled_by(rows, at => "{rows - at}=Z").join(" ")
  answers = List.filled(rows, "Z").join(",")
  settled = List.filled_by(rows, at => "{at + 1}").join(",")
  reading = "orientation=upright answers={answers} erasures=none settled={settled}"
  check(socket, "SETTLE {first_id} {decisions}", "OK sheet={first_id} status=settled {reading}")
  check(socket, "ASIDE {first_id}", "OK sheet={first_id} tray=aside")
  check(socket, "REFEED {first_id} keep", "OK sheet={first_id}")
  check(socket, "FEED", "OK sheet={first_id} status=settled {reading}")
  longest_list = List.filled(32_750, "Z").join(",")  // Nearly the longest line.
  check(socket, "STACK {first_id} answers={longest_list}", "ERR answers_differ")
  check(socket, "STACK {first_id} answers={answers}", "OK sheet={first_id} tray=accepted")

  id = first_id + 1
  cells = "14".repeat(31)
  check(socket, "FORM 1:1-62", "OK")
  check(socket, "LOAD {List.filled(256, "9{cells}0").join("/")}", "OK sheet={id}")
  _ = ask(socket, "FEED")
  check(socket, "VIEW {id} 1", "OK sheet={id} row=1 A={List.filled(256, cells).join("/")}")
  check(socket, "ASIDE {id}", "OK sheet={id} tray=aside")
}

// The largest sheet has no pencil, and only its very last cell between the edges has any ink.
fn feed_blank_sheet_with_ink(socket: net.Conn, id: Int) {
  (marked, grain) = ("9{"1".repeat(63)}", "1".repeat(62))
  check(socket, "FORM {largest_form()}", "OK")
  above_last_row = "{marked}/{grain}11/".repeat(rows - 1)
  check(socket, "LOAD {above_last_row}{marked}/{grain}21", "OK sheet={id}")
  check(socket, "FEED", "OK sheet={id} status=blank_with_ink")
  check(socket, "STACK {id}", "DIVERTED sheet={id} tray=aside")
}

fn main() {
  port = settings.port("PORT") else panic("PORT isn't set")
  server = built_server.start(port)

  fill_hopper(port)
  socket = net.connect("127.0.0.1", port)
  check(socket, "LOAD 990", "ERR full")
  stack_every_sheet(socket)
  check(socket, "RESET", "OK")
  check(socket, "LOAD {largest_sheet()} {largest_sheet()}", "OK sheet=20001 with=20002")
  check(socket, "RESET", "OK")
  feed_spilled_sheets(socket, 20_003)
  settle_largest_sheets(socket, 20_005)
  feed_blank_sheet_with_ink(socket, 20_007)
  built_server.stop(server)
}
