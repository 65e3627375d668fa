// What FEED reports of a sheet, and which sheets are diverted. ink.tests has the rules for ink
// outside the rows.
import server/scenarios
import /src/machine { Scanner }
import /src/main { with_server }
import /src/talk { reply_to }
import ./helpers/caller { ask, feed_new }
import ./helpers/printed_sheet { Paper, Question, is_only_erased, print_sheet }

test "a fed sheet is reported with its answers, its erasures and which way up it was"
    with scenarios {
  (sheet, report) = each(
    ("99000/00000/90090", "clear orientation=upright answers=A,C erasures=none"),
    ("09009/00000/00099", "clear orientation=upside_down answers=A,C erasures=none"),
    ("93820/00000/90300", "clear orientation=upright answers=B,- erasures=1A,1C,2B"),
    ("99900/00000/90090", "ambiguous orientation=upright answers=?,C erasures=none"),
    ("99000/00000/00090", "timing_count expected=2 found=1"),
    ("99000/00000/50090", "smudged_timing"),
    ("99000/00009/90090", "both_edges"),
    ("9900/0000/9000", "too_narrow"),
  )
  with_server(() => {
    expect feed_new("2:1,2,3", sheet) == "OK sheet=1 status={report}"
  })
}

test "a sheet that wasn't read with confidence is diverted, even if it's to be stacked"
    with scenarios {
  (sheet, status) = each(
    ("99900/00000/90090", "ambiguous"),
    ("99000/00000/00090", "timing_count"),
    ("99000/00000/90090/00000/90000", "timing_count"),
    ("99000/00000/50090", "smudged_timing"),
    ("99000/00009/90090", "both_edges"),
    ("9900/0000/9000", "too_narrow"),
  )
  with_server(() => {
    _ = feed_new("2:1,2,3", sheet)
    expect ask("STACK 1") == "DIVERTED sheet=1 tray=aside"
    _ = feed_new("2:1,2,3", sheet)
    expect ask("ASIDE 2") == "OK sheet=2 tray=aside"
    expect ask("TRAY accepted\nTRAY aside") == "OK\nOK 1={status} 2={status}"
  })
}

test "a sheet whose timing marks have run together or worn thin is diverted" with scenarios {
  (form, sheet) = each(
    // The answers are A, A, B and C. Ink joins the first two marks, and a stray one follows the
    // last.
    ("4:1,2,3", "99000/90000/99000/00000/90900/00000/90090/00000/90000"),
    // Both bubbles of the first row are marked, but only the top line of its timing mark is left.
    ("2:1,2", "9900/0990/0990/0000/9090/9090/9090"),
  )
  with_server(() => {
    expect ask("FORM {form}\nLOAD {sheet}") == "OK\nOK sheet=1"
    expect ask("FEED\nSTACK 1") == "OK sheet=1 status=uneven_timing\nDIVERTED sheet=1 tray=aside"
  })
}

test "a streak passes for marks, and a mirrored sheet for an upside-down one" with scenarios {
  with_server(() => {
    expect feed_new("3:1,2", "9900/0900/9900/0900/9900")
      == "OK sheet=1 status=clear orientation=upright answers=A,A,A erasures=none"
    expect ask("STACK 1") == "OK sheet=1 tray=accepted"

    // This is 9900/0000/9090, whose answers are A and B, mirrored.
    expect feed_new("2:1,2", "0099/0000/0909")
      == "OK sheet=2 status=clear orientation=upside_down answers=B,A erasures=none"
  })
}

test "any printed sheet reads back as it was filled in" (
  paper: Paper,
  first: Question,
  rest: List<Question>,
) with Scanner = machine.new() {
  var questions: List<Question> = [first]
  questions.extend(rest.first_items(40))  // No more are sure to fit on a sheet.
  answers = questions.map(question => question.answer())
  var erasures = List<Text>()
  for row, question in questions {
    for at, darkness in question.darkness() {
      if darkness is 2 | 3 { erasures.push("{row + 1}{"ABC"[at..at + 1]}") }
    }
  }

  expect reply_to("FORM {questions.size}:2,4-5,6") == "OK"
  expect reply_to("LOAD {print_sheet(paper, questions)}") == "OK sheet=1"
  if is_only_erased(questions) {
    expect reply_to("FEED") == "OK sheet=1 status=blank_with_ink"
    return
  }

  expect reply_to("FEED").words().list() == [
    "OK",
    "sheet=1",
    "status={if answers.has("?") { "ambiguous" } else { "clear" }}",
    "orientation={if paper.is_upside_down { "upside_down" } else { "upright" }}",
    "answers={answers.join(",")}",
    "erasures={if erasures.is_empty() { "none" } else { erasures.join(",") }}",
  ]
}

test "every row and letter of the largest form is reported in its own place"
    with Scanner = machine.new() {
  alphabet = "ABCDEFGHIJKLMNOPQRSTUVWXYZ"
  doubtful_row = each(none, some(0), some(64), some(127))
  var lines = List<Text>(), answers = List<Text>(), erasures = List<Text>()
  for row in 0..128 {
    (marked, erased) = (row % 26, (row + 1 + row / 26) % 26)
    var cells = List.filled(26, 0)
    cells[marked] = if doubtful_row == row { 5 } else { 9 }
    cells[erased] = 3
    lines.push("9{cells.map(cell => "{cell}").join("")}0")
    lines.push("0".repeat(28))
    answers.push(if doubtful_row == row { "?" } else { alphabet[marked..marked + 1] })
    erasures.push("{row + 1}{alphabet[erased..erased + 1]}")
  }

  (status, outcome) = if doubtful_row is none {
    ("clear", "OK sheet=1 tray=accepted")
  } else {
    ("ambiguous", "DIVERTED sheet=1 tray=aside")
  }

  expect reply_to("FORM 128:{List.filled_by(26, at => "{at + 1}").join(",")}") == "OK"
  expect reply_to("LOAD {lines.join("/")}") == "OK sheet=1"
  expect reply_to("FEED")
    == "OK sheet=1 status={status} orientation=upright"
      + " answers={answers.join(",")} erasures={erasures.join(",")}"
  expect reply_to("STACK 1") == outcome
}
