// Returns the first and last line of each row.
fn rows(track: Str, expected: Size) -> List<(Int, Int)> {
  cells = track.bytes.map(digit => Darkness(digit - '0'))
  find_rows(cells, expected).map(row => (row.start, row.end - 1))
}

test "each run of dark cells is a row, wherever it lies and however thick it is" {
  expect rows("90909", 3) == [(0, 0), (2, 2), (4, 4)]
  expect rows("0000699309901780", 3) == [(4, 6), (9, 10), (13, 14)]
  expect rows("9", 1) == [(0, 0)]
}

test "a mark that's missing, extra or run into the next one gives the wrong count" {
  expect rows("90900", 3) fails :timing_count(3, 2)
  expect rows("90903", 3) fails :timing_count(3, 2)
  expect rows("90999", 3) fails :timing_count(3, 2)
  expect rows("9090909", 3) fails :timing_count(3, 4)
  expect rows("000", 3) fails :timing_count(3, 0)
}

test "a cell that may or may not be a mark isn't guessed at" {
  expect rows(each("90905", "90904", "94909", "9090905"), 3) fails :smudged_timing
}

test "a lost mark and a stray one don't cancel out" {
  expect rows("9000900090009", 4).size == 4
  expect rows(each("9000000090909", "0000909090009", "9000000090009009"), 4) fails :uneven_timing
}

test "paper that slips a little is still read" {
  expect rows("9090090", 3) == [(0, 0), (2, 2), (5, 5)]
}
