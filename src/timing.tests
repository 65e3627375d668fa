// Returns the first and last line of each row.
fn rows(track: Str, expected: Size) -> List<(Int, Int)> {
  cells = track.bytes.map(digit => Darkness(digit - '0'))
  find_rows(cells, expected).map(row => (row.start, row.end - 1))
}

test "each run of dark cells is a row, wherever it lies" {
  expect rows("90909", 3) == [(0, 0), (2, 2), (4, 4)]
  expect rows("0000699309901780", 3) == [(4, 6), (9, 10), (13, 14)]
  expect rows("9", 1) == [(0, 0)]
}

test "a mark that's missing, extra or run into the next one gives the wrong count" {
  expect rows("90900", 3) fails :timing_count(3, 2)
  expect rows("90903", 3) fails :timing_count(3, 2)
  expect rows("90999", 3) fails :timing_count(3, 2)
  expect rows("9090909", 3) fails :timing_count(3, 4)
  expect rows("000", 3) fails :timing_count(3, 0)
}

test "a cell that may or may not be a mark isn't guessed at" {
  expect rows(each("90905", "90904", "94909", "9090905"), 3) fails :smudged_timing
}

test "a lost mark and a stray one don't cancel out" {
  expect rows("9000900090009", 4).size == 4
  expect rows(each("9000000090909", "0000909090009", "9000000090009009"), 4) fails :uneven_timing
}

test "paper that slips a little is still read" {
  expect rows("9090090", 3) == [(0, 0), (2, 2), (5, 5)]
}

test "a mark may be twice as thick as another, but no more" {
  expect rows(each("9900090", "9999000099"), 2).size == 2
  expect rows(each("9990090", "9009990", "99999000099"), 2) fails :uneven_timing
}

test "a smudge is found on any line of the longest track" {
  track = "90".repeat(128)
  smudge = each(4, 5)
  expect rows(track, 128).size == 128
  for y in 0..256 {
    expect rows("{track[..y]}{smudge}{track[y + 1..]}", 128) fails :smudged_timing
  }
}

test "a doubled step is found anywhere on a long track, and a slightly shorter one is read" {
  for above in 1..127 {
    (top, bottom) = ("90".repeat(above), "90".repeat(127 - above))
    expect rows("{top}00{bottom}", 127) fails :uneven_timing
    expect rows("{top}0{bottom}", 127).size == 127
  }
}

// The rows between the two would otherwise each be read as their neighbor.
test "a lost mark in the middle of a long track isn't made up for by a stray one elsewhere" {
  for lost in 1..63 {
    for stray_below in 0..64 {
      if stray_below == lost or stray_below == lost - 1 { continue }
      var pieces: List<Text> = List.filled(64, "9000")
      pieces[lost] = "0000"
      pieces[stray_below] = "9090"
      expect rows(pieces.join(""), 64) fails :uneven_timing
    }
  }
}

type Marks = Int where 2 <= it <= 6
type Lines = Int where 1 <= it <= 6

// Ink over some lines of a track, or a scrape that leaves them clean.
data Damage { is_ink: Bool, start: u8, lines: Lines }
type Damages = List<Damage> where it.size <= 3

// While one mark is left as it was printed, it shows how much paper a row takes.
test "no damage to a track joins two rows, or leaves a row less than half of its lines" (
  marks: Marks,
  thickness: Lines,
  gap: Lines,
  damages: Damages,
) {
  step = thickness + gap
  printed = List.filled_by(marks, at => (at * step, at * step + thickness - 1))
  var track = ("9".repeat(thickness) + "0".repeat(gap)).repeat(marks).into_bytes()
  for damage in damages {
    start = Int(damage.start) % track.size
    for y in start..min(start + damage.lines, track.size) {
      track[y] = if damage.is_ink { '9' } else { '0' }
    }
  }

  // Any count may be the form's, since other damage can make up for a mark that's gone.
  for expected in 1..=marks + damages.size {
    found = rows(track.utf8_lossy(), expected) catch _ { continue }
    if not found.any(row => printed.has(row)) { continue }
    for (first, last) in found {
      expect printed.count(((top, bottom)) => first <= top and bottom <= last) <= 1
      expect 2 * (last - first + 1) >= thickness
    }
  }
}
