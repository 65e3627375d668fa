// Ink that lies in a bubble's columns but outside every row. It may be an answer that a damaged
// timing track has missed.
import ./bubbles
import ./form { Form }
import ./grid { Grid, Span }

// For claims: README.md's rule, for line y of an upright sheet with these timing marks.
pub spec fn has_stray_ink(form: Form, sheet: Grid, marks: [Span], y: Int) -> Bool {
  require lines_up(form, sheet, marks) and 0 <= y < sheet.lines.size

  any at in 0..marks.size {
    is_nearest(marks, at, y) and any columns in form.rows[at] {
      range_list(columns.start, columns.end)
        .sum(x => if is_spill(form, sheet, marks, y, x) { 0 } else { sheet.lines[y][x] })
        >= 6 * (columns.end - columns.start)
    }
  }
}

// Line y is in no row, and this row is the nearest one above it or below it.
pub spec fn is_nearest(marks: [Span], at: Int, y: Int) -> Bool {
  require 0 <= at < marks.size

  (marks[at].end <= y and (at == marks.size - 1 or y < marks[at + 1].start))
    or (y < marks[at].start and (at == 0 or marks[at - 1].end <= y))
}

// The cell is just above or just below a bubble that's a mark or is doubtful.
spec fn is_spill(form: Form, sheet: Grid, marks: [Span], y: Int, x: Int) -> Bool {
  require lines_up(form, sheet, marks)

  any at in 0..marks.size {
    (y == marks[at].start - 1 or y == marks[at].end) and any columns in form.rows[at] {
      columns.start <= x < columns.end and not bubbles.is_faint(sheet.patch(marks[at], columns))
    }
  }
}

// Each of the form's rows has a timing mark, in order, and all of its bubbles are on the sheet.
spec fn lines_up(form: Form, sheet: Grid, marks: [Span]) -> Bool {
  marks.size == form.rows.size
    and (every mark in marks { mark.end <= sheet.lines.size })
    and (every at in 1..marks.size { marks[at - 1].end < marks[at].start })
    and every row in form.rows { every columns in row { columns.end <= sheet.width } }
}
