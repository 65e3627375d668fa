// Reads one sheet against a form.
import ./bubbles { Row }
import ./fault { Fault }
import ./form { Form }
import ./grid { Darkness, Grid, max_faint }
import ./timing

pub type Orientation = upright | upside_down

pub type Reading = rows(orientation: Orientation, rows: List<Row>) | unreadable(Fault)

// Only a clear sheet has been read with confidence.
pub type Status = clear | ambiguous | unreadable(Fault)

pub fn Reading.status(self) -> Status {
  match self {
    :rows(_, rows) => if rows.any(row => row.answer is :ambiguous) { :ambiguous } else { :clear }
    :unreadable(fault) => :unreadable(fault)
  }
}

pub fn read_sheet(form: Form, sheet: Grid) -> Reading {
  orientation = orientation_of(sheet) else return :unreadable(:both_edges)
  upright = if orientation is :upright { sheet } else { sheet.turned() }
  rows = read_upright(form, upright) catch fault { return :unreadable(fault) }
  :rows(orientation, rows)
}

// The timing marks are printed on the left. If both edges have ink, the one with the right count of
// marks can't be trusted, since it might be dirt and the other a damaged track.
fn orientation_of(sheet: Grid) -> Orientation? {
  if not has_ink(sheet.right_edge()) { return :upright }
  if has_ink(sheet.left_edge()) { none } else { :upside_down }
}

fn has_ink(edge: [Darkness]) -> Bool { edge.any(cell => cell > max_faint) }

fn read_upright(form: Form, sheet: Grid) -> List<Row> {
  marks = timing.find_rows(sheet.left_edge(), form.rows.size)
  if not form.fits(sheet.width) { fail Fault.too_narrow }
  List.filled_by(marks.size, at => {
    bubbles.read_row(form.rows[at].map(columns => sheet.patch(marks[at], columns)))
  })
}
