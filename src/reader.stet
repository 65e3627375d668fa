// Reads one sheet against a form.
import ./bubbles { Bubble, Row, max_clean }
import ./fault { Fault }
import ./form { Form }
import ./grid { Darkness, Grid, Span, max_faint }
import ./stray
import ./timing

pub type Orientation = upright | upside_down

// A sheet as its rows were read from it: which way up it came, its cells after any half turn, and
// the timing mark of each row.
pub data Aligned { orientation: Orientation, upright: Grid, marks: List<Span> }

pub type Reading = rows(aligned: Frozen<Aligned>, rows: List<Row>) | unreadable(Fault)

spec fn has_track(sheet: Grid, marks: Int) -> Bool {
  timing.count_marks(sheet.left_edge()) == marks
    and every line in sheet.lines { line[sheet.width - 1] <= 3 }
}

spec fn is_faint_in(sheet: Grid, column: Int) -> Bool {
  require 0 <= column < sheet.width

  every line in sheet.lines { line[column] <= 3 }
}

// For claims: no cell outside the two edge columns is above 1.
pub spec fn is_unused(sheet: Grid) -> Bool {
  every y in 0..sheet.lines.size {
    every x in 1..sheet.width - 1 { sheet.lines[y][x] <= 1 }
  }
}

spec fn has_no_pencil(form: Form, upright: Grid, marks: [Span]) -> Bool {
  require stray.lines_up(form, upright, marks)

  every at, row in form.rows {
    every columns in row { bubbles.is_faint(upright.patch(marks[at], columns)) }
  }
}

// An upright sheet gets the first of these faults that it has, and is read if it has none. This is
// README.md's table of statuses.
spec fn is_first_fault(fault: Fault?, form: Form, upright: Grid) -> Bool {
  track = upright.left_edge()
  marks = timing.dark_runs(track)
  if timing.is_smudged(track) {
    fault is some(:smudged_timing)
  } else if timing.count_marks(track) != form.rows.size {
    fault is some(:timing_count(expected, found))
      and expected == form.rows.size
      and found == timing.count_marks(track)
  } else if timing.is_uneven(marks) {
    fault is some(:uneven_timing)
  } else if any row in form.rows {
    any columns in row { columns.end - 1 >= upright.width - 1 }
  } {
    fault is some(:too_narrow)
  } else if any y in 0..upright.lines.size { stray.has_stray_ink(form, upright, marks, y) } {
    fault is some(:stray_ink(line)) and stray.is_first_line(form, upright, marks, line)
  } else if has_no_pencil(form, upright, marks) and not is_unused(upright) {
    fault is some(:blank_with_ink)
  } else {
    fault is none
  }
}

// The reading is that of this upright sheet, which came this way up.
spec fn is_read_as(reading: Reading, form: Form, orientation: Orientation, upright: Grid) -> Bool {
  match reading {
    :unreadable(fault) => is_first_fault(fault, form, upright)
    :rows(aligned, _) => is_first_fault(none, form, upright)
      and aligned.orientation == orientation
      and aligned.upright == upright
  }
}

pub fn read_sheet(form: Form, take sheet: Grid) -> Reading {
  // A sheet is turned only if its right edge isn't faint, and is refused only for a fault that it
  // has.
  claim if is_faint_in(old sheet, (old sheet).width - 1) {
    is_read_as(result, form, :upright, old sheet)
  } else if is_faint_in(old sheet, 0) {
    is_read_as(result, form, :upside_down, (old sheet).turned())
  } else {
    result is :unreadable(:both_edges)
  }

  // Rows are read only if one edge has the form's count of timing marks, and the other is faint.
  claim if result is :rows(aligned, rows) {
    rows.size == form.rows.size
      and has_track(aligned.upright, form.rows.size)
      and aligned.marks == timing.dark_runs(aligned.upright.left_edge())
      and (aligned.marks, rows) == read_upright(form, aligned.upright)
  }

  // The cells that are kept for VIEW and SETTLE give the very answers and erasures that are
  // reported.
  claim if result is :rows(aligned, rows) {
    stray.lines_up(form, aligned.upright, aligned.marks) and every at, row in rows {
      cells = aligned.judged_cells(form, at)
      bubbles.is_right_answer(row.answer, cells) and row.erasures == bubbles.erasures_in(cells)
    }
  }

  // A sheet is read as wholly blank only if it's unused.
  claim if result is :rows(_, rows) {
    is_unused(old sheet) or any row in rows { row.answer is not :blank }
  }

  orientation = orientation_of(sheet) else return :unreadable(:both_edges)
  if orientation is :upside_down { sheet = sheet.turned() }
  (marks, rows) = read_upright(form, sheet) catch fault { return :unreadable(fault) }
  :rows(Frozen.of(Aligned { orientation, upright: sheet, marks }), rows)
}

// The timing marks are printed on the left. If either edge could be the track, the one with the
// right count of marks can't be trusted, since it might be dirt and the other a damaged track.
fn orientation_of(sheet: Grid) -> Orientation? {
  if not could_be_track(sheet.right_edge()) { return :upright }
  if could_be_track(sheet.left_edge()) { none } else { :upside_down }
}

fn could_be_track(edge: [Darkness]) -> Bool { edge.any(cell => cell > max_faint) }

// Returns each row's timing mark and what it says, or fails with the sheet's first fault.
fn read_upright(form: Form, sheet: Grid) -> (List<Span>, List<Row>) {
  claim if fails Fault(fault) {
    is_first_fault(fault, form, sheet)
  } else {
    is_first_fault(none, form, sheet)
  }

  claim if succeeds {
    result.1.size == form.rows.size and timing.count_marks(sheet.left_edge()) == result.1.size
  }

  // Each row's answer and erasures come from the cells where its timing mark's lines cross its
  // bubbles' columns.
  claim if succeeds {
    result.0 == timing.find_rows(sheet.left_edge(), form.rows.size) and every at, row in result.1 {
      patches = form.rows[at].map(columns => sheet.patch(result.0[at], columns))
      bubbles.is_right_answer(row.answer, patches) and row.erasures == bubbles.erasures_in(patches)
    }
  }

  claim if succeeds {
    result.1.all(row => row.answer is :blank)
      == has_no_pencil(form, sheet, timing.dark_runs(sheet.left_edge()))
  }

  // A sheet with stray ink isn't read.
  claim if succeeds {
    marks = timing.dark_runs(sheet.left_edge())
    every y in 0..sheet.lines.size { not stray.has_stray_ink(form, sheet, marks, y) }
  }

  marks = timing.find_rows(sheet.left_edge(), form.rows.size)
  if not form.fits(sheet.width) { fail Fault.too_narrow }
  if stray.first_line(form, sheet, marks) is some(line) { fail Fault.stray_ink(line) }
  rows = List.filled_by(marks.size, at => {
    bubbles.read_row(bubbles_in(sheet, marks[at], form.rows[at]))
  })

  // This ties the rows to the pencil that `is_first_fault` looks for.
  prove rows.all(row => row.answer is :blank) == has_no_pencil(form, sheet, marks)
  if rows.all(row => row.answer is :blank) and has_ink(sheet) { fail Fault.blank_with_ink }
  (marks, rows)
}

fn bubbles_in(upright: Grid, mark: Span, row: [Span]) -> List<Bubble> {
  row.map(columns => upright.patch(mark, columns))
}

// The cells that a row's bubbles were judged from.
pub fn Aligned.judged_cells(self, form: Form, row: Int) -> List<Bubble> {
  proved require stray.lines_up(form, @upright, @marks) and 0 <= row < form.rows.size
  claim result == form.rows[row].map(columns => @upright.patch(@marks[row], columns))

  bubbles_in(@upright, @marks[row], form.rows[row])
}

// Whether any cell between the edges is darker than the grain of the paper.
fn has_ink(sheet: Grid) -> Bool {
  claim result == not is_unused(sheet)

  sheet.lines.any(line => line[1..sheet.width - 1].any(cell => cell > max_clean))
}

// A row's cells and answer depend on its own bubbles, and not on the rest of the form.
pub proof fn rows_stand_alone(one: Form, other: Form, sheet: Grid, at: Int) {
  require read_sheet(one, sheet) is :rows(_, _) and read_sheet(other, sheet) is :rows(_, _)
  require 0 <= at < one.rows.size and one.rows.get(at) == other.rows.get(at)

  claim read_sheet(one, sheet) is :rows(aligned, rows)
    and read_sheet(other, sheet) is :rows(other_aligned, others)
    and aligned.value == other_aligned.value
    and rows[at].answer == others[at].answer
}

// A sheet gives the same rows, or the same fault, whichever way up it's fed.
pub proof fn either_way_up(form: Form, sheet: Grid) {
  claim match read_sheet(form, sheet) {
    :rows(_, rows) => read_sheet(form, sheet.turned()) is :rows(_, turned) and turned == rows
    :unreadable(fault) => read_sheet(form, sheet.turned()) == :unreadable(fault)
  }

  edges_swap(sheet)
  two_turns_cancel(sheet)
}

proof fn edges_swap(sheet: Grid) {
  claim could_be_track(sheet.turned().left_edge()) == could_be_track(sheet.right_edge())
  claim could_be_track(sheet.turned().right_edge()) == could_be_track(sheet.left_edge())
}

proof fn two_turns_cancel(sheet: Grid) { claim sheet.turned().turned() == sheet }
