// The picture of a sheet: a rectangle of cells, each with a darkness.

pub const min_width = 3  // An edge on each side, and a column for bubbles between them.
pub const max_width = 64
pub const max_height = 256

// 0 is clean paper, and 9 is solid black.
pub type Darkness = u8 where it <= 9

// Between these two, a cell could be either a light mark or a poor erasure.
pub const max_faint = 3
pub const min_dark = 6

// The lines run from top to bottom, and each one's cells from left to right.
pub data Grid { width: Int, lines: List<List<Darkness>> }
  where min_width <= width <= max_width
    and 1 <= lines.size <= max_height
    and every line in lines { line.size == width }

// A run of lines or columns, from `start` up to but not including `end`.
pub data Span { start: Size, end: Size } where start < end

pub fn Span.size(self) -> Int { @end - @start }

pub fn Grid.left_edge(self) -> List<Darkness> {
  claim result.size == @lines.size and every y, cell in result { cell == @lines[y][0] }

  @lines.map(line => line[0])
}

pub fn Grid.right_edge(self) -> List<Darkness> {
  claim result.size == @lines.size and every y, cell in result { cell == @lines[y][@width - 1] }

  @lines.map(line => line[@width - 1])
}

// The same sheet, given half a turn.
pub fn Grid.turned(self) -> Grid {
  claim result.width == @width and result.lines.size == @lines.size
  claim every y in 0..@lines.size {
    every x in 0..@width {
      result.lines[y][x] == @lines[@lines.size - 1 - y][@width - 1 - x]
    }
  }

  Grid { width: @width, lines: @lines.reversed().map(line => line.reversed()) }
}

// The cells where some lines cross some columns.
pub fn Grid.patch(self, lines: Span, columns: Span) -> List<Darkness> {
  require lines.end <= @lines.size and columns.end <= @width

  // Each cell is there once, in reading order, so the patch's average is the bubble's.
  claim result == range_list(lines.start, lines.end)
    .flat_map(y => range_list(columns.start, columns.end).map(x => @lines[y][x]))
  claim result.size == (lines.end - lines.start) * (columns.end - columns.start)
  claim every cell: Darkness {
    result.has(cell) == any y in lines.start..lines.end {
      any x in columns.start..columns.end { @lines[y][x] == cell }
    }
  }

  @lines[lines.start..lines.end].flat_map(line => copy line[columns.start..columns.end])
}

// A grid with its lines end to end. Thousands of sheets wait like this, since a list for each line
// would cost them at least 24 bytes a line.
pub type Packed {
  width: u8,
  pub readonly height: u16,
  cells: List<Darkness>,
  pub readonly grid: ProofOnly<Grid>,
}
  claim @width == @grid.width and @height == @grid.lines.size and @cells.size == @height * @width
  claim every y in 0..@height { @cells[y * @width..(y + 1) * @width] == @grid.lines[y] }

pub fn Grid.packed(self) -> Packed {
  claim result.grid == self

  var cells = List<Darkness>()
  cells.reserve(@lines.size * @width)
  for line in @lines { cells.extend(line) }

  Packed { width: u8(@width), height: u16(@lines.size), cells, grid: proof_only(self) }
}

pub fn Packed.unpacked(self) -> Grid {
  claim result == @grid

  lines = List.filled_by(@height, y => copy @cells[y * @width..(y + 1) * @width])
  Grid { width: @width, lines }
}

// For claims: these are README.md's limits.
spec fn is_sheet(text: Str) -> Bool {
  lines = text.parts('/')
  1 <= lines.size <= 256
    and 3 <= lines[0].size <= 64
    and every line in lines { line.size == lines[0].size and is_digits(line) }
}

spec fn is_digits(text: [u8]) -> Bool {
  every byte in text { '0' <= byte <= '9' }
}

spec fn spells(digits: [u8], cells: [Darkness]) -> Bool {
  cells.size == digits.size and every x, cell in cells { cell == digits[x] - '0' }
}

// Reads lines of digits with a slash between them, as in "9070/0000/9007".
pub fn parse(text: Str) -> Grid? {
  claim (result is not none) == is_sheet(text)
  claim if result is some(sheet) {
    sheet.lines.size == text.parts('/').size
      and every y, line in sheet.lines { spells(text.parts('/')[y], line) }
  }

  var lines = List<List<Darkness>>()
  for digits in text.split('/') {
    if lines.size == max_height { return none }
    lines.push(try parse_line(digits))
  }

  width = (try lines.first()).size
  if width < min_width or lines.any(line => line.size != width) { return none }
  Grid { width, lines }
}

fn parse_line(digits: Str) -> List<Darkness>? {
  claim (result is not none) == (digits.size <= 64 and is_digits(digits))
  claim if result is some(cells) { spells(digits, cells) }

  if digits.size > max_width { return none }
  var cells = List<Darkness>()
  for digit in digits.bytes {
    if not digit.is_digit() { return none }
    cells.push(digit - '0')
  }

  cells
}
