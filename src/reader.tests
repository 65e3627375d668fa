import ./bubbles { Answer }
import ./form as forms
import ./grid

fn scan(blocks: Str, lines: [Str]) -> Reading {
  form = forms.parse(blocks.words().list()) else panic("it's a form")
  read_sheet(form, grid.parse(lines.join("/")) else panic("it's a grid"))
}

fn Reading.answers(self) -> List<Answer> {
  :rows(rows) = self else panic("it's unreadable")
  rows.map(row => row.answer)
}

test "each row is read on the lines of its timing mark, in the columns of the form" {
  reading = scan("2:2-3,5-6 1:1,4,6", [
    "00999990",  // Ink that's outside every bubble is ignored.
    "90230890",
    "90220770",
    "00000000",
    "99009000",
    "90009000",
    "00000000",
    "00000000",
    "98000020",
  ])
  expect reading.answers() == [:choice(1), :blank, :choice(0)]
  expect reading.is_confident()
}

test "an ambiguous row doesn't spoil the others, but the sheet isn't read with confidence" {
  reading = scan("2:1,2", ["9990", "0000", "9090"])
  expect reading.answers() == [:ambiguous, :choice(1)]
  expect not reading.is_confident()
}

test "no row is read from a sheet that doesn't match the form" {
  expect scan("2:1,2", ["9090"]) == :unreadable(:timing_count(2, 1))
  expect scan("1:1,3", ["9900"]) == :unreadable(:too_narrow)
  expect not scan("2:1,2", ["9090"]).is_confident()
}
