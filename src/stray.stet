// Ink that lies in a bubble's columns but outside every row. It may be an answer that a damaged
// timing track has missed.
import ./bubbles
import ./form { Form }
import ./grid { Darkness, Grid, Span, min_dark }

// For claims: README.md's rule, for line y of an upright sheet with these timing marks.
pub spec fn has_stray_ink(form: Form, sheet: Grid, marks: [Span], y: Int) -> Bool {
  require lines_up(form, sheet, marks) and 0 <= y < sheet.lines.size

  any at in 0..marks.size {
    is_nearest(marks, at, y) and any columns in form.rows[at] {
      range_list(columns.start, columns.end)
          .sum(x => if is_spill(form, sheet, marks, y, x) { 0 } else { sheet.lines[y][x] })
        >= 6 * (columns.end - columns.start)
    }
  }
}

pub spec fn is_first_line(form: Form, sheet: Grid, marks: [Span], y: Int) -> Bool {
  require lines_up(form, sheet, marks)

  0 <= y < sheet.lines.size
    and has_stray_ink(form, sheet, marks, y)
    and every above in 0..y { not has_stray_ink(form, sheet, marks, above) }
}

// Line y is in no row, and this row is the nearest one above it or below it.
spec fn is_nearest(marks: [Span], at: Int, y: Int) -> Bool {
  require 0 <= at < marks.size

  (marks[at].end <= y and (at == marks.size - 1 or y < marks[at + 1].start))
    or (y < marks[at].start and (at == 0 or marks[at - 1].end <= y))
}

// The cell is just above or just below a bubble that's a mark or is doubtful.
spec fn is_spill(form: Form, sheet: Grid, marks: [Span], y: Int, x: Int) -> Bool {
  require lines_up(form, sheet, marks)

  any at in 0..marks.size { spills_onto(form, sheet, marks, at, y, x) }
}

spec fn spills_onto(form: Form, sheet: Grid, marks: [Span], at: Int, y: Int, x: Int) -> Bool {
  require lines_up(form, sheet, marks) and 0 <= at < marks.size

  (y == marks[at].start - 1 or y == marks[at].end)
    and is_penciled(sheet, marks[at], form.rows[at], x)
}

// Column x is in one of the row's bubbles, which is a mark or is doubtful.
spec fn is_penciled(sheet: Grid, mark: Span, row: [Span], x: Int) -> Bool {
  require mark.end <= sheet.lines.size and every columns in row { columns.end <= sheet.width }

  any columns in row {
    columns.start <= x < columns.end and not bubbles.is_faint(sheet.patch(mark, columns))
  }
}

// Each of the form's rows has a timing mark, in order, and all of its bubbles are on the sheet.
pub spec fn lines_up(form: Form, sheet: Grid, marks: [Span]) -> Bool {
  marks.size == form.rows.size
    and (every mark in marks { mark.end <= sheet.lines.size })
    and (every at in 1..marks.size { marks[at - 1].end < marks[at].start })
    and every row in form.rows {
      every columns in row { columns.end <= sheet.width }
    }
}

// Returns the first line of an upright sheet that has stray ink.
pub fn first_line(form: Form, sheet: Grid, marks: [Span]) -> Size? {
  proved require lines_up(form, sheet, marks)
  claim match result {
    some(y) => is_first_line(form, sheet, marks, y)
    none => every y in 0..sheet.lines.size { not has_stray_ink(form, sheet, marks, y) }
  }

  // The harm: a sheet is diverted for ink that's in a row, or that's only faint or a spill.
  claim if result is some(y) {
    (every mark in marks { y < mark.start or y >= mark.end })
      and any x, cell in sheet.lines[y] { cell >= 6 and not is_spill(form, sheet, marks, y, x) }
  }

  proof marks_in_order(marks)

  // Each gap is above the row of the same number, and the last is below every row.
  for gap in 0..marks.size + 1 {
    invariant every y in 0..sheet.lines.size {
      if gap > marks.size or (gap > 0 and y < marks[gap - 1].end) {
        not has_stray_ink(form, sheet, marks, y)
      }
    }

    top = if gap == 0 { 0 } else { marks[gap - 1].end }
    bottom = if gap == marks.size { sheet.lines.size } else { marks[gap].start }
    nearest = Span { start: max(gap - 1, 0), end: min(gap + 1, marks.size) }
    for y in top..bottom {
      invariant every above in 0..y { not has_stray_ink(form, sheet, marks, above) }

      if is_stray(form, sheet, marks, nearest, y) { return y }
    }
  }

  none
}

// `nearest` is the one or two rows that border the line's gap.
fn is_stray(form: Form, sheet: Grid, marks: [Span], nearest: Span, y: Size) -> Bool {
  proved require lines_up(form, sheet, marks)
    and y < sheet.lines.size
    and borders(marks, nearest, y)
  claim result == has_stray_ink(form, sheet, marks, y)
  claim if result {
    any x, cell in sheet.lines[y] { cell >= 6 and not is_spill(form, sheet, marks, y, x) }
  }

  if sheet.lines[y].all(cell => cell < min_dark) { return false }  // Only for speed.
  cells = without_spills(form, sheet, marks, nearest, y)
  for at in nearest.start..nearest.end {
    if form.rows[at].any(columns => is_dark(cells, columns)) { return true }
  }

  false
}

spec fn borders(marks: [Span], nearest: Span, y: Int) -> Bool {
  nearest.end <= marks.size and every at in 0..marks.size {
    is_nearest(marks, at, y) == (nearest.start <= at < nearest.end)
  }
}

// Both rows' spills are cleared, since one may lie in the columns of the other's bubbles.
fn without_spills(
  form: Form,
  sheet: Grid,
  marks: [Span],
  nearest: Span,
  y: Size,
) -> List<Darkness> {
  proved require lines_up(form, sheet, marks)
    and y < sheet.lines.size
    and borders(marks, nearest, y)
  claim result.size == sheet.width
  claim every x, cell in result {
    cell == if is_spill(form, sheet, marks, y, x) { 0 } else { sheet.lines[y][x] }
  }

  var cells = copy sheet.lines[y]
  for at in nearest.start..nearest.end {
    invariant every x, cell in cells {
      is_cleared = any done in nearest.start..at { spills_onto(form, sheet, marks, done, y, x) }
      cell == if is_cleared { 0 } else { sheet.lines[y][x] }
    }

    if y == marks[at].start - 1 or y == marks[at].end {
      clear_spills(edit cells, sheet, marks[at], form.rows[at])
    }
  }

  cells
}

// The cells are those of a line that touches the row.
fn clear_spills(edit cells: [Darkness], sheet: Grid, mark: Span, row: [Span]) {
  proved require cells.size == sheet.width and mark.end <= sheet.lines.size
  proved require every columns in row { columns.end <= sheet.width }
  claim every x, cell in cells {
    cell == if is_penciled(sheet, mark, row, x) { 0 } else { (old cells)[x] }
  }

  for columns in row {
    if bubbles.has_pencil(sheet.patch(mark, columns)) {
      for x in columns.start..columns.end { cells[x] = 0 }
    }
  }
}

fn is_dark(cells: [Darkness], columns: Span) -> Bool {
  require columns.end <= cells.size
  claim if result {
    any x in columns.start..columns.end { cells[x] >= 6 }
  }

  claim result
    == (range_list(columns.start, columns.end).sum(x => cells[x])
      >= 6 * (columns.end - columns.start))

  cells[columns.start..columns.end].sum(cell => Int(cell)) >= min_dark * columns.size()
}

proof fn marks_in_order(marks: [Span]) {
  require every at in 1..marks.size { marks[at - 1].end < marks[at].start }
  claim every below in 0..marks.size {
    every above in 0..below { marks[above].end < marks[below].start }
  }

  if marks.size > 1 { marks_in_order(marks[..marks.size - 1]) }
}
