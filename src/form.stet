// Where the bubbles lie. A form gives their columns, and each sheet's timing marks give their
// lines.
import ./grid { Span }

const max_rows = grid.max_height / 2  // Each timing mark needs a gap between it and the next.
const max_bubbles = 26                // They're named A to Z.

// A row has one timing mark, and a run of columns for each of its bubbles.
pub type Form { pub readonly rows: List<List<Span>> }
  claim 1 <= @rows.size <= 128
  claim every row in @rows { is_row(row) }

// For claims: each bubble has a letter, and shares no cell with another or with the timing track.
pub spec fn is_row(bubbles: [Span]) -> Bool {
  1 <= bubbles.size <= 26
    and (every columns in bubbles { 1 <= columns.start and columns.end - 1 <= 62 })
    and every at in 1..bubbles.size { bubbles[at - 1].end <= bubbles[at].start }
}

// Reads blocks of rows that are alike. "20:2,4,6" is 20 rows with bubbles in columns 2, 4 and 6,
// and "1:2-3,5-6" is one row of two bubbles that are each two columns wide.
pub fn parse(blocks: [Str]) -> Form? {
  var rows = List<List<Span>>()
  for block in blocks {
    (count_text, bubbles_text) = block.cut(':')
    count = try count_text.parse_digits(10)
    if not (1 <= count <= max_rows - rows.size) { return none }
    rows.grow_by(count, try parse_bubbles(try bubbles_text))
  }

  if rows.is_empty() { none } else { Form { rows } }
}

fn parse_bubbles(text: Str) -> List<Span>? {
  claim if result is some(bubbles) { is_row(bubbles) }

  var bubbles = List<Span>()
  for word in text.split(',') {
    columns = try parse_columns(word)
    if bubbles.size == max_bubbles { return none }
    if bubbles.last() is some(previous) and columns.start < previous.end { return none }
    bubbles.push(columns)
  }

  bubbles
}

// The first and last columns of a sheet are its edges, where only timing marks belong.
fn parse_columns(word: Str) -> Span? {
  (first_text, last_text) = word.cut('-')
  first = try first_text.parse_digits(10)
  last = try (last_text else first_text).parse_digits(10)
  if 1 <= first <= last < grid.max_width - 1 { Span { start: first, end: last + 1 } } else { none }
}

// Whether every bubble lies between the edges of a sheet that's this wide.
pub fn Form.fits(self, width: Int) -> Bool {
  @rows.all(row => row.all(columns => columns.end < width))
}
