// Runs the built server at its largest sizes, for what a simulation can't show: real sockets, speed
// and memory. Many callers fill the hopper with the largest sheets, and every one is read and
// stacked. Then come the largest pair, the most work for stray ink, the longest SETTLE, STACK and
// VIEW, and the largest sheet that's blank with ink.
import ./built_server { Server, ids, listing }

const callers = 100
const sheets = 20_000
const rows = 128

// 64 by 256, and upside down. In every row Z is marked and A to Y are erased, for the longest
// reply.
fn largest_sheet() -> Text {
  row = "{"0".repeat(11)}99{"22".repeat(25)}9"
  List.filled(rows, "{"0".repeat(64)}/{row}").join("/")
}

fn largest_form() -> Text {
  bubbles = List.filled_by(26, at => "{2 * at + 1}-{2 * at + 2}").join(",")
  List.filled(rows, "1:{bubbles}").join(" ")
}

fn longest_reading() -> Text {
  var erasures = List<Text>()
  for row in 1..=rows {
    for letter in "ABCDEFGHIJKLMNOPQRSTUVWXY".chars { erasures.push("{row}{letter}") }
  }

  answers = List.filled(rows, "Z").join(",")
  "status=clear orientation=upside_down answers={answers} erasures={erasures.join(",")}"
}

fn fill_hopper_and_stack(edit server: Server) {
  server.load_at_once(largest_sheet(), callers, sheets / callers)
  server.check("LOAD 990", "ERR full")

  reading = longest_reading()
  server.check("FORM {largest_form()}", "OK")
  for id in 1..=sheets {
    server.check("FEED", "OK sheet={id} {reading}")
    server.stack(id)
  }

  server.check("TRAY accepted", listing(ids(1, sheets), _ => "clear"))
  server.check("COUNT", "OK loaded={sheets} hopper=0 path=0 accepted={sheets} aside=0")
}

// The most work for the rule on stray ink: every bubble is a mark and spills into the gaps beside
// it, and only the last line may have stray ink.
fn feed_spilled_sheets(edit server: Server) {
  ink = "{"9".repeat(52)}{"0".repeat(11)}"
  above_last_row = "9{ink}/0{ink}/".repeat(rows - 1)
  server.check("FORM {largest_form()}", "OK")
  spilled = server.load(["{above_last_row}9{ink}/0{ink}"])
  answers = List.filled(rows, "?").join(",")
  reading = "status=ambiguous orientation=upright answers={answers} erasures=none"
  server.check("FEED", "OK sheet={spilled} {reading}")
  server.divert(spilled)

  // With the last row blank, the ink below it isn't a spill.
  stray = server.load(["{above_last_row}9{"0".repeat(63)}/0{ink}"])
  server.check("FEED", "OK sheet={stray} status=stray_ink line=255")
  server.divert(stray)
  server.check("TRAY aside", "OK {spilled}=ambiguous {stray}=stray_ink")
}

// A person has to settle every row of it.
fn settle_largest_sheet(edit server: Server) {
  ink = "{"9".repeat(52)}{"0".repeat(11)}"
  server.check("FORM {largest_form()}", "OK")
  id = server.load([List.filled(rows, "9{ink}/0{ink}").join("/")])
  _ = server.ask("FEED")
  too_many = List.filled_by(9_500, at => "{at + 1}=Z").join(" ")  // Nearly the longest line.
  server.check("SETTLE {id} {too_many}", "ERR bad_row")
  decisions = List.filled_by(rows, at => "{rows - at}=Z").join(" ")
  answers = List.filled(rows, "Z").join(",")
  settled = List.filled_by(rows, at => "{at + 1}").join(",")
  reading = "status=settled orientation=upright answers={answers} erasures=none settled={settled}"
  server.check("SETTLE {id} {decisions}", "OK sheet={id} {reading}")
  server.set_aside(id)
  server.check("REFEED {id} keep", "OK sheet={id}")
  server.check("FEED", "OK sheet={id} {reading}")
  longest_list = List.filled(32_750, "Z").join(",")  // Nearly the longest line.
  server.check("STACK {id} answers={longest_list}", "ERR answers_differ")
  server.check("STACK {id} answers={answers}", "OK sheet={id} tray=accepted")
}

fn view_row_with_most_cells(edit server: Server) {
  cells = "14".repeat(31)
  server.check("FORM 1:1-62", "OK")
  id = server.load([List.filled(256, "9{cells}0").join("/")])
  _ = server.ask("FEED")
  server.check("VIEW {id} 1", "OK sheet={id} row=1 A={List.filled(256, cells).join("/")}")
  server.set_aside(id)
}

// The largest sheet has no pencil, and only its very last cell between the edges has any ink.
fn feed_blank_sheet_with_ink(edit server: Server) {
  (marked, grain) = ("9{"1".repeat(63)}", "1".repeat(62))
  server.check("FORM {largest_form()}", "OK")
  above_last_row = "{marked}/{grain}11/".repeat(rows - 1)
  id = server.load(["{above_last_row}{marked}/{grain}21"])
  server.check("FEED", "OK sheet={id} status=blank_with_ink")
  server.divert(id)
}

fn main() {
  var server = built_server.start()
  fill_hopper_and_stack(edit server)
  server.check("RESET", "OK")
  _ = server.load([largest_sheet(), largest_sheet()])
  server.check("RESET", "OK")
  feed_spilled_sheets(edit server)
  settle_largest_sheet(edit server)
  view_row_with_most_cells(edit server)
  feed_blank_sheet_with_ink(edit server)
  server.stop()
}
