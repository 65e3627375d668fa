// Ink that isn't read as an answer: stray ink, spills, and sheets that are blank with ink.
import random
import server/scenarios
import /src/machine { Scanner }
import /src/main { with_server }
import /src/talk { reply_to }
import ./helpers/caller { ask }
import ./helpers/inked_sheet { draw_inked }
import ./helpers/printed_sheet { Dark, Few, Letter }

test "a sheet whose pencil marks lie outside its rows is diverted" with scenarios {
  (form, sheet, line) = each(
    // The answers are A, B and C. The first timing mark is lost, and there's a speck at the foot.
    ("3:1,2,3", "09000/00000/90900/00000/90090/00000/90000", 0),
    // The same sheet, upside down.
    ("3:1,2,3", "00009/00000/09009/00000/00909/00000/00090", 0),
    // Both bubbles of the first row have ink, but its timing mark has lost a line.
    ("2:1,2", "9900/0990/0000/9090/9090", 1),
    // The timing marks are printed one line too high.
    ("2:1,2", "9000/0900/0000/9000/0090", 1),
  )
  with_server(() => {
    expect ask("FORM {form}\nLOAD {sheet}") == "OK\nOK sheet=1"
    expect ask("FEED") == "OK sheet=1 status=stray_ink line={line}"
    expect ask("PATH") == "OK sheet=1 status=stray_ink line={line}"
    expect ask("STACK 1") == "DIVERTED sheet=1 tray=aside"
    expect ask("TRAY accepted\nTRAY aside") == "OK\nOK 1=stray_ink"
  })
}

test "a spill of one line, fainter ink and ink in other columns don't divert a sheet"
    with scenarios {
  (form, sheet, answers) = each(
    ("2:1,2", "0900/9900/0900/0000/9090/0090", "A,B"),
    // Columns 1 and 2 of line 2 average 5.5, and column 3 is in no bubble.
    ("2:1-2,4-5", "9990000/0000000/0929000/0000000/9000990", "A,B"),
    // Neither row beside line 1 has a bubble in column 3.
    ("1:1 1:2 1:3", "99000/00090/90000/00000/90090", "A,-,A"),
  )
  with_server(() => {
    expect ask("FORM {form}\nLOAD {sheet}") == "OK\nOK sheet=1"
    expect ask("FEED")
      == "OK sheet=1 status=clear orientation=upright answers={answers} erasures=none"
    expect ask("STACK 1") == "OK sheet=1 tray=accepted"
  })
}

test "dark ink beside a row is stray unless it's one line from a mark or a doubtful bubble"
    with scenarios {
  (form, sheet, report) = each(
    ("2:1,2", "9900/0900/0900/0000/9090", "stray_ink line=2"),
    ("2:1,2", "9300/0900/0000/9090", "stray_ink line=1"),
    ("2:1,2", "9500/0900/0000/9090", "ambiguous orientation=upright answers=?,B erasures=none"),
    ("2:1-2,4-5", "9990000/0000000/0930000/0000000/9000990", "stray_ink line=2"),
    ("1:1 1:2 1:3", "99000/00900/90000/00000/90090", "stray_ink line=1"),
  )
  with_server(() => {
    expect ask("FORM {form}\nLOAD {sheet}") == "OK\nOK sheet=1"
    expect ask("FEED\nSTACK 1") == "OK sheet=1 status={report}\nDIVERTED sheet=1 tray=aside"
  })
}

test "a sheet that has ink, and would be read as wholly blank, is diverted" with scenarios {
  (form, sheet) = each(
    // Pale pencil, and the same sheet upside down.
    ("2:1,2", "9300/0000/9030"),
    ("2:1,2", "0309/0000/0039"),
    // A speck between the rows.
    ("2:1,2", "9000/0020/9000"),
    // The timing marks are a line too high, and the pencil is light.
    ("2:1,2", "9000/0500/0000/9000/0050"),
    // It's printed a column too far right.
    ("2:2,4", "9009000/0000000/9000090"),
  )
  with_server(() => {
    expect ask("FORM {form}\nLOAD {sheet}") == "OK\nOK sheet=1"
    expect ask("FEED") == "OK sheet=1 status=blank_with_ink"
    expect ask("PATH") == "OK sheet=1 status=blank_with_ink"
    expect ask("VIEW 1 1\nSETTLE 1 1=-") == "ERR unreadable\nERR unreadable"
    expect ask("STACK 1\nTRAY aside") == "DIVERTED sheet=1 tray=aside\nOK 1=blank_with_ink"
  })
}

test "an unused sheet, or one with a row that isn't blank, isn't blank with ink" with scenarios {
  with_server(() => {
    _ = ask("FORM 2:1,2\nLOAD 9100/3113/9010\nLOAD 9300/0000/9090")
    _ = ask("LOAD 9300/0900/9030\nLOAD 9500/0000/9000")
    expect ask("FEED") == "OK sheet=1 status=clear orientation=upright answers=-,- erasures=none"
    expect ask("STACK 1") == "OK sheet=1 tray=accepted"
    expect ask("FEED") == "OK sheet=2 status=clear orientation=upright answers=-,B erasures=1A"
    expect ask("ASIDE 2") == "OK sheet=2 tray=aside"
    expect ask("FEED") == "OK sheet=3 status=stray_ink line=1"
    expect ask("ASIDE 3") == "OK sheet=3 tray=aside"
    expect ask("FEED")
      == "OK sheet=4 status=ambiguous orientation=upright answers=?,- erasures=none"
    expect ask("SETTLE 4 1=-")
      == "OK sheet=4 status=settled orientation=upright answers=-,- erasures=none settled=1"
    expect ask("STACK 4") == "OK sheet=4 tray=accepted"
  })
}

// Returns the reading and the tray, without the sheet's number.
fn feed_and_stack(form: Str, grid: Str) -> (Text, Text) {
  expect reply_to("FORM {form}") == "OK"
  id = reply_to("LOAD {grid}").trim_prefix("OK sheet=")
  (
    reply_to("FEED").trim_prefix("OK sheet={id} "),
    reply_to("STACK {id}").replace(" sheet={id}", ""),
  )
}

test "ink outside the rows changes nothing, unless it's stray or every row is blank" (seed: u64)
    with Scanner = machine.new() {
  var rng = random.new(seed)
  for _ in 0..20 {
    sheet = draw_inked(edit rng)
    for is_upside_down in [false, true] {
      outcome = feed_and_stack(sheet.form(), sheet.grid(is_upside_down))
      if sheet.first_stray_line() is some(line) {
        expect outcome == ("status=stray_ink line={line}", "DIVERTED tray=aside")
      } else if sheet.is_blank_with_ink() {
        expect outcome == ("status=blank_with_ink", "DIVERTED tray=aside")
      } else {
        expect outcome.0.contains(" answers=")
        expect outcome == feed_and_stack(sheet.form(), sheet.wiped().grid(is_upside_down))
      }
    }
  }
}

// The marks slip up or down, and those that slip off one end come back at the other. So a row is
// read from the lines of its neighbor, or from the gap between them.
test "a sheet whose timing track has slipped is never accepted without one of its answers" (
  choices: [Letter?; 4],
  extra_gap: Few,
  ink: Dark,
) with Scanner = machine.new() {
  step = 2 + extra_gap
  height = (choices.size + 1) * step
  for slip in 0..height {
    var cells = List.filled(height, List.filled(5, 0))
    for at, choice in choices {
      cells[(at * step + slip) % height][0] = 9
      if choice is some(letter) { cells[at * step][1 + Int(letter)] = ink }
    }

    grid = cells.map(line => line.map(cell => "{cell}").join("")).join("/")
    (reading, tray) = feed_and_stack("{choices.size}:1,2,3", grid)
    if slip == 0 { expect tray == "OK tray=accepted" }
    if tray == "OK tray=accepted" {
      answers = reading.words().get(2) else panic("it has answers")
      expect answers.trim_prefix("answers=").split(',').filter(answer => answer != "-").join("")
        == choices.filter_map(choice => choice?.name.upper_ascii()).join("")
    }
  }
}
