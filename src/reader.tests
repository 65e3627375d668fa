import ./answer { Answer }
import ./form as forms
import ./grid
import ./scan { Scan }

fn scan_of(blocks: Str, lines: [Str]) -> Scan {
  form = forms.parse(blocks.words().list()) else panic("it's a form")
  sheet = grid.parse(lines.join("/")) else panic("it's a grid")
  Scan(1, dragged: none, form: Frozen.of(form), sheet: sheet)
}

fn reading_of(blocks: Str, lines: [Str]) -> Reading { scan_of(blocks, lines).reading }

fn Reading.answers(self) -> List<Answer> {
  :rows(_, rows) = self else panic("it's unreadable")
  rows.map(row => row.answer)
}

test "each row is read on the lines of its timing mark, in the columns of the form" {
  fed = scan_of("2:2-3,5-6 1:1,4,6", [
    "00559990",  // Fainter ink, ink in another column and a spill are all ignored.
    "90230890",
    "90220770",
    "00000000",
    "99009000",
    "90009000",
    "00000000",
    "00000000",
    "98000020",
  ])
  expect fed.reading.answers() == [:choice(1), :blank, :choice(0)]
  expect fed.status() == :clear
}

test "a bubble is averaged over all of its lines and columns" {
  expect reading_of("1:1-3", ["99990", "90900"]).answers() == [:choice(0)]
  expect reading_of("1:1-3", ["99990", "90000"]).answers() == [:ambiguous]
  expect reading_of("1:1-3", ["90000", "99990"]).answers() == [:ambiguous]
}

test "an ambiguous row doesn't spoil the others, but the sheet isn't read with confidence" {
  fed = scan_of("2:1,2", ["9990", "0000", "9090"])
  expect fed.reading.answers() == [:ambiguous, :choice(1)]
  expect fed.status() == :ambiguous
}

test "no row is read from a sheet that doesn't match the form" {
  expect reading_of("2:1,2", ["9090"]) == :unreadable(:timing_count(2, 1))
  expect reading_of("1:1,3", ["9900"]) == :unreadable(:too_narrow)
  expect scan_of("2:1,2", ["9090"]).status() == :unreadable(:timing_count(2, 1))
}

test "an upside-down sheet is turned before it's read" {
  upright = reading_of("2:1,2,3", ["99200", "00000", "90090", "00000"])
  turned = reading_of("2:1,2,3", ["00000", "09009", "00000", "00299"])
  :rows(aligned, rows) = upright else panic("it's read")
  expect aligned.orientation == :upright and upright.answers() == [:choice(0), :choice(2)]
  expect turned == :rows(Frozen.of(Aligned { ..aligned.value, orientation: :upside_down }), rows)
}

test "a sheet with no faint edge isn't read either way up" {
  expect reading_of("2:1,2", ["9900", "0004", "9090"]) == :unreadable(:both_edges)
  expect reading_of("2:1,2", ["9909", "0000", "0099"]) == :unreadable(:both_edges)
  expect scan_of("2:1,2", ["9900", "0003", "9090"]).status() == :clear
}

test "a sheet with several faults gets the first in README.md's table" {
  uneven: List<Str> = ["9900", "0000", "9900", "0000", "0000", "0000", "9900"]
  expect reading_of("2:1,3", uneven + ["5004"]) == :unreadable(:both_edges)
  expect reading_of("2:1,3", uneven + ["5000"]) == :unreadable(:smudged_timing)
  expect reading_of("2:1,3", uneven) == :unreadable(:timing_count(2, 3))
  expect reading_of("3:1,3", uneven) == :unreadable(:uneven_timing)
}

test "stray ink comes after every other fault, but before an ambiguous row" {
  sheet: List<Str> = ["9990", "0000", "0900", "0000", "9090"]
  expect reading_of("2:1,2", sheet + ["0004"]) == :unreadable(:both_edges)
  expect reading_of("2:1,2", sheet + ["5000"]) == :unreadable(:smudged_timing)
  expect reading_of("3:1,2", sheet) == :unreadable(:timing_count(3, 2))
  expect reading_of("2:1,2", sheet + ["9000", "9000"]) == :unreadable(:uneven_timing)
  expect reading_of("2:1,3", sheet) == :unreadable(:too_narrow)
  expect reading_of("2:1,2", sheet) == :unreadable(:stray_ink(2))
}

test "a sheet is blank with ink only if it has no other fault" {
  sheet: List<Str> = ["9300", "0000", "9030"]
  expect reading_of("2:1,2", sheet + ["0004"]) == :unreadable(:both_edges)
  expect reading_of("2:1,2", sheet + ["5000"]) == :unreadable(:smudged_timing)
  expect reading_of("3:1,2", sheet) == :unreadable(:timing_count(3, 2))
  expect reading_of("2:1,2", sheet + ["9000", "9000"]) == :unreadable(:uneven_timing)
  expect reading_of("2:1,3", sheet) == :unreadable(:too_narrow)
  expect reading_of("2:1,2", sheet + ["0900"]) == :unreadable(:stray_ink(3))
  expect reading_of("2:1,2", sheet) == :unreadable(:blank_with_ink)
}

test "a dark heading across the bubbles' columns is stray ink, and a faint one isn't" {
  expect reading_of("1:2-3,5-6", ["00999990", "90230890"]) == :unreadable(:stray_ink(0))
  expect reading_of("1:2-3,5-6", ["05555550", "00000000", "90230890"]).answers() == [:choice(1)]
}

test "a spill doesn't add to its bubble's darkness" {
  expect reading_of("1:1,2", ["0900", "9500", "0900"]).answers() == [:ambiguous]
}

test "a spill from one row isn't stray ink for the other, though their bubbles differ" {
  expect reading_of("1:1-2 1:2-3", ["99900", "09990", "90000"]).answers() == [:choice(0), :blank]
  expect reading_of("1:2-3 1:1-2", ["90000", "09990", "99900"]).answers() == [:blank, :choice(0)]
}

test "a sheet with clean edges has no timing marks" {
  expect reading_of("1:1,2", ["0900"]) == :unreadable(:timing_count(1, 0))
}
