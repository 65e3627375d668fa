// Reads one sheet against a form.
import ./bubbles { Bubble, Row, max_clean }
import ./fault { Fault }
import ./form { Form }
import ./grid { Darkness, Grid, Span, max_faint }
import ./stray
import ./timing

pub type Orientation = upright | upside_down

pub type Reading = rows(orientation: Orientation, rows: List<Row>) | unreadable(Fault)

spec fn has_track(sheet: Grid, marks: Int) -> Bool {
  timing.count_marks(sheet.left_edge()) == marks
    and every line in sheet.lines { line[sheet.width - 1] <= 3 }
}

spec fn has_ink_in(sheet: Grid, column: Int) -> Bool {
  require 0 <= column < sheet.width

  any line in sheet.lines { line[column] >= 4 }
}

// For claims: no cell outside the two edge columns is above 1.
pub spec fn is_unused(sheet: Grid) -> Bool {
  every y in 0..sheet.lines.size {
    every x in 1..sheet.width - 1 { sheet.lines[y][x] <= 1 }
  }
}

spec fn has_no_pencil(form: Form, upright: Grid, marks: [Span]) -> Bool {
  require stray.lines_up(form, upright, marks)

  every at, row in form.rows {
    every columns in row { bubbles.is_faint(upright.patch(marks[at], columns)) }
  }
}

// An upright sheet gets the first of these faults that it has, and is read if it has none. This is
// README.md's table of statuses.
spec fn has_right_status(reading: Reading, form: Form, upright: Grid) -> Bool {
  track = upright.left_edge()
  marks = timing.dark_runs(track)
  if timing.is_smudged(track) {
    reading is :unreadable(:smudged_timing)
  } else if timing.count_marks(track) != form.rows.size {
    reading is :unreadable(:timing_count(expected, found))
      and expected == form.rows.size
      and found == timing.count_marks(track)
  } else if timing.is_uneven(marks) {
    reading is :unreadable(:uneven_timing)
  } else if any row in form.rows {
    any columns in row { columns.end - 1 >= upright.width - 1 }
  } {
    reading is :unreadable(:too_narrow)
  } else if any y in 0..upright.lines.size { stray.has_stray_ink(form, upright, marks, y) } {
    reading is :unreadable(:stray_ink(line)) and stray.is_first_line(form, upright, marks, line)
  } else if has_no_pencil(form, upright, marks) and not is_unused(upright) {
    reading is :unreadable(:blank_with_ink)
  } else {
    reading is :rows(_, _)
  }
}

pub fn read_sheet(form: Form, sheet: Grid) -> Reading {
  // A sheet is turned only if its right edge has ink, and is refused only for a fault that it has.
  claim if not has_ink_in(sheet, sheet.width - 1) {
    has_right_status(result, form, sheet) and result is not :rows(:upside_down, _)
  } else if not has_ink_in(sheet, 0) {
    has_right_status(result, form, sheet.turned()) and result is not :rows(:upright, _)
  } else {
    result is :unreadable(:both_edges)
  }

  // Rows are read only if one edge has the form's count of timing marks, and the other has no ink.
  claim if result is :rows(orientation, rows) {
    rows.size == form.rows.size and match orientation {
      :upright => has_track(sheet, form.rows.size) and rows == read_upright(form, sheet)
      :upside_down =>
        has_track(sheet.turned(), form.rows.size) and rows == read_upright(form, sheet.turned())
    }
  }

  // A sheet is read as wholly blank only if it's unused.
  claim if result is :rows(_, rows) {
    is_unused(sheet) or any row in rows { row.answer is not :blank }
  }

  orientation = orientation_of(sheet) else return :unreadable(:both_edges)
  upright = if orientation is :upright { sheet } else { sheet.turned() }
  rows = read_upright(form, upright) catch fault { return :unreadable(fault) }
  if rows.all(row => row.answer is :blank) and has_ink_between_edges(upright) {
    return :unreadable(:blank_with_ink)
  }

  :rows(orientation, rows)
}

// The timing marks are printed on the left. If both edges have ink, the one with the right count of
// marks can't be trusted, since it might be dirt and the other a damaged track.
fn orientation_of(sheet: Grid) -> Orientation? {
  if not has_ink(sheet.right_edge()) { return :upright }
  if has_ink(sheet.left_edge()) { none } else { :upside_down }
}

fn has_ink(edge: [Darkness]) -> Bool { edge.any(cell => cell > max_faint) }

fn has_ink_between_edges(sheet: Grid) -> Bool {
  claim result == not is_unused(sheet)

  sheet.lines.any(line => line[1..sheet.width - 1].any(cell => cell > max_clean))
}

fn read_upright(form: Form, sheet: Grid) -> List<Row> {
  claim if succeeds {
    result.size == form.rows.size and timing.count_marks(sheet.left_edge()) == result.size
  }

  // Each row's answer and erasures come from the cells where its timing mark's lines cross its
  // bubbles' columns.
  claim if succeeds {
    marks = timing.find_rows(sheet.left_edge(), form.rows.size)
    every at, row in result {
      patches = form.rows[at].map(columns => sheet.patch(marks[at], columns))
      bubbles.is_right_answer(row.answer, patches) and row.erasures == bubbles.erasures_in(patches)
    }
  }

  claim if succeeds {
    result.all(row => row.answer is :blank)
      == has_no_pencil(form, sheet, timing.dark_runs(sheet.left_edge()))
  }

  // A sheet with stray ink isn't read.
  claim if succeeds {
    marks = timing.dark_runs(sheet.left_edge())
    every y in 0..sheet.lines.size { not stray.has_stray_ink(form, sheet, marks, y) }
  }

  marks = timing.find_rows(sheet.left_edge(), form.rows.size)
  if not form.fits(sheet.width) { fail Fault.too_narrow }
  if stray.first_line(form, sheet, marks) is some(line) { fail Fault.stray_ink(line) }
  List.filled_by(marks.size, at => {
    bubbles.read_row(form.rows[at].map(columns => sheet.patch(marks[at], columns)))
  })
}

// The cells that each row's bubbles were judged from, upright. They're found again when they're
// needed, so that a sheet which nobody looks at costs no more to feed.
pub fn judged_cells(form: Form, sheet: Grid) -> List<List<Bubble>> {
  proved require read_sheet(form, sheet) is :rows(_, _)

  claim if read_sheet(form, sheet) is :rows(orientation, rows) {
    upright = if orientation is :upright { sheet } else { sheet.turned() }
    marks = timing.dark_runs(upright.left_edge())
    result.size == rows.size and every at in 0..rows.size {
      result[at] == form.rows[at].map(columns => upright.patch(marks[at], columns))
    }
  }

  // These very cells give the answers and the erasures that were reported.
  claim if read_sheet(form, sheet) is :rows(_, rows) {
    every at, row in rows {
      bubbles.is_right_answer(row.answer, result[at])
        and row.erasures == bubbles.erasures_in(result[at])
    }
  }

  upright = if orientation_of(sheet) is some(:upright) { sheet } else { sheet.turned() }
  marks = timing.dark_runs(upright.left_edge())
  List.filled_by(marks.size, at => form.rows[at].map(columns => upright.patch(marks[at], columns)))
}

// A row's cells and answer depend on its own bubbles, and not on the rest of the form.
pub proof fn rows_stand_alone(one: Form, other: Form, sheet: Grid, at: Int) {
  require read_sheet(one, sheet) is :rows(_, _) and read_sheet(other, sheet) is :rows(_, _)
  require 0 <= at < one.rows.size and one.rows.get(at) == other.rows.get(at)

  claim judged_cells(one, sheet)[at] == judged_cells(other, sheet)[at]
  claim read_sheet(one, sheet) is :rows(_, rows)
    and read_sheet(other, sheet) is :rows(_, others)
    and rows[at].answer == others[at].answer
}

// A sheet gives the same rows, or the same fault, whichever way up it's fed.
pub proof fn either_way_up(form: Form, sheet: Grid) {
  claim match read_sheet(form, sheet) {
    :rows(_, rows) => read_sheet(form, sheet.turned()) is :rows(_, turned) and turned == rows
    :unreadable(fault) => read_sheet(form, sheet.turned()) == :unreadable(fault)
  }

  edges_swap(sheet)
  two_turns_cancel(sheet)
}

proof fn edges_swap(sheet: Grid) {
  claim has_ink(sheet.turned().left_edge()) == has_ink(sheet.right_edge())
  claim has_ink(sheet.turned().right_edge()) == has_ink(sheet.left_edge())
}

proof fn two_turns_cancel(sheet: Grid) { claim sheet.turned().turned() == sheet }
