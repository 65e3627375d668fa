// Reads one sheet against a form.
import ./bubbles { Row }
import ./fault { Fault }
import ./form { Form }
import ./grid { Grid }
import ./timing

pub type Reading = rows(rows: List<Row>) | unreadable(Fault)

pub fn Reading.is_confident(self) -> Bool {
  self is :rows(rows) and rows.all(row => row.answer is not :ambiguous)
}

pub fn read_sheet(form: Form, sheet: Grid) -> Reading {
  rows = read_upright(form, sheet) catch fault { return :unreadable(fault) }
  :rows(rows)
}

fn read_upright(form: Form, sheet: Grid) -> List<Row> {
  marks = timing.find_rows(sheet.left_edge(), form.rows.size)
  if not form.fits(sheet.width) { fail Fault.too_narrow }
  List.filled_by(marks.size, at => {
    bubbles.read_row(form.rows[at].map(columns => sheet.patch(marks[at], columns)))
  })
}
