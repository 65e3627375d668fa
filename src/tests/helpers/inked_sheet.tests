// Sheets with blots of ink anywhere, for generated tests. What they should read as is worked out
// from README.md's words, without calling the scanner's code.
import random { Rng }

// A row's first and last line, and the first and last column of each of its bubbles.
pub data Placed { top: Int, bottom: Int, bubbles: List<(Int, Int)> }

// The cells are upright, and have a sound timing track.
pub data Inked { rows: List<Placed>, cells: List<List<Int>> }

const inked_width = 9

// Each row has bubbles of its own, which may share some columns with its neighbor's.
pub fn draw_bubbles(edit rng: Rng) -> List<(Int, Int)> {
  var bubbles = List<(Int, Int)>(), first = rng.between(1, 3)
  while first < inked_width - 1 {
    last = min(first + rng.below(3), inked_width - 2)
    bubbles.push((first, last))
    first = last + rng.between(1, 3)
  }

  bubbles
}

pub fn draw_inked(edit rng: Rng) -> Inked {
  (thickness, gap) = (rng.between(1, 2), rng.between(1, 4))
  var rows = List<Placed>(), top = rng.below(4)
  for _ in 0..rng.between(1, 4) {
    rows.push(Placed { top, bottom: top + thickness - 1, bubbles: draw_bubbles(edit rng) })
    top += thickness + gap
  }

  height = top - gap + rng.below(4)
  var cells = List.filled(height, List.filled(inked_width, 0))
  for row in rows {
    for y in row.top..=row.bottom { cells[y][0] = 9 }
  }

  // Blots of up to three lines and three columns fall anywhere between the edges.
  for _ in 0..rng.below(height + 2) {
    (blot_top, left, darkness) = (rng.below(height), rng.between(1, 7), min(rng.between(1, 12), 9))
    right = min(left + rng.below(3), inked_width - 2)
    for y in blot_top..min(blot_top + rng.between(1, 3), height) {
      for x in left..=right { cells[y][x] = darkness }
    }
  }

  Inked { rows, cells }
}

pub fn Inked.form(self) -> Text {
  @rows.map(row => "1:{row.bubbles.map(((first, last)) => "{first}-{last}").join(",")}").join(" ")
}

pub fn Inked.grid(self, is_upside_down: Bool) -> Text {
  text = @cells.map(line => line.map(cell => "{cell}").join("")).join("/")
  if is_upside_down { text.bytes.reversed().utf8_lossy() } else { text }
}

fn Inked.is_in_row(self, y: Int) -> Bool { @rows.any(row => row.top <= y <= row.bottom) }

pub fn Inked.first_stray_line(self) -> Int? {
  var counted = copy @cells
  for row in @rows {
    for (first, last) in row.bubbles {
      if @cells[row.top..row.bottom + 1].all(line => line[first..last + 1].all(cell => cell <= 3)) {
        continue
      }

      for x in first..=last {
        if row.top > 0 { counted[row.top - 1][x] = 0 }
        if row.bottom + 1 < counted.size { counted[row.bottom + 1][x] = 0 }
      }
    }
  }

  for y, line in counted {
    if @is_in_row(y) { continue }
    var bubbles = List<(Int, Int)>()
    if @rows.last_where(row => row.bottom < y) is some(above) { bubbles.extend(above.bubbles) }
    if @rows.first_where(row => row.top > y) is some(below) { bubbles.extend(below.bubbles) }
    for (first, last) in bubbles {
      if line[first..last + 1].sum() >= 6 * (last - first + 1) { return y }
    }
  }

  none
}

pub fn Inked.is_blank_with_ink(self) -> Bool {
  for row in @rows {
    for (first, last) in row.bubbles {
      for y in row.top..=row.bottom {
        if @cells[y][first..last + 1].any(cell => cell >= 4) { return false }
      }
    }
  }

  @cells.any(line => line[1..inked_width - 1].any(cell => cell >= 2))
}

// The same sheet, with nothing outside its rows.
pub fn Inked.wiped(self) -> Inked {
  clean = List.filled(inked_width, 0)
  cells = List.filled_by(@cells.size, y => if @is_in_row(y) { @cells[y] } else { clean })
  Inked { rows: @rows, cells }
}

// What VIEW shows of a row.
pub fn Inked.view(self, row: Placed) -> Text {
  var words = List<Text>()
  for at, (first, last) in row.bubbles {
    lines = @cells[row.top..row.bottom + 1].map(
      line => line[first..last + 1].map(cell => "{cell}").join("")
    )
    words.push("{"ABCDEFG"[at..at + 1]}={lines.join("/")}")
  }

  words.join(" ")
}
