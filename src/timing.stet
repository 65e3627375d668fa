// Finds a sheet's rows from the timing marks that are printed down its edge.
import ./fault { Fault }
import ./grid { Darkness, Span, max_faint, min_dark }

// For claims: a timing mark begins at each dark cell that doesn't have a dark one above it.
pub spec fn count_marks(track: [Darkness]) -> Int {
  range_list(0, track.size).count(y => track[y] >= 6 and (y == 0 or track[y - 1] < 6))
}

// For claims: these lines are all dark, and the ones just above and below them aren't.
pub spec fn is_mark(track: [Darkness], lines: Span) -> Bool {
  lines.end <= track.size
    and (every y in lines.start..lines.end { track[y] >= 6 })
    and (lines.start == 0 or track[lines.start - 1] < 6)
    and (lines.end == track.size or track[lines.end] < 6)
}

// For claims: these are all of the track's timing marks, from top to bottom.
pub spec fn are_the_marks(track: [Darkness], marks: [Span]) -> Bool {
  marks.size == count_marks(track)
    and (every mark in marks { is_mark(track, mark) })
    and every at in 1..marks.size { marks[at - 1].end < marks[at].start }
}

// For claims: a cell is neither faint nor dark.
pub spec fn is_smudged(track: [Darkness]) -> Bool {
  any cell in track { cell == 4 or cell == 5 }
}

// For claims: the marks are too unlike, in their spacing or in their thickness.
pub spec fn is_uneven(marks: [Span]) -> Bool { has_doubled_step(marks) or has_odd_thickness(marks) }

// One mark is more than twice as thick as another.
spec fn has_odd_thickness(marks: [Span]) -> Bool {
  any thick in marks {
    any thin in marks { thick.end - thick.start > 2 * (thin.end - thin.start) }
  }
}

// One step between the centers of neighboring marks is at least twice another.
spec fn has_doubled_step(marks: [Span]) -> Bool {
  steps = steps_between(marks)
  any long in steps {
    any short in steps { long >= 2 * short }
  }
}

// The steps are in half lines, so that they're whole numbers.
spec fn steps_between(marks: [Span]) -> [Int] {
  range_list(1, marks.size)
    .map(at => (marks[at].start - marks[at - 1].start) + (marks[at].end - marks[at - 1].end))
}

// Returns the lines that each row covers, from top to bottom.
pub fn find_rows(track: [Darkness], expected: Size) -> List<Span> {
  claim if succeeds { result.size == expected and are_the_marks(track, result) }
  claim if track.all(cell => cell <= 3) and expected > 0 { fails Fault.timing_count(expected, 0) }

  // A track is refused for the first of these faults that it has, and for nothing else.
  claim if is_smudged(track) {
    fails Fault.smudged_timing
  } else if count_marks(track) != expected {
    fails Fault.timing_count(wanted, found) and wanted == expected and found == count_marks(track)
  } else if is_uneven(dark_runs(track)) {
    fails Fault.uneven_timing
  } else {
    succeeds and result == dark_runs(track)
  }

  if track.any(cell => max_faint < cell < min_dark) { fail Fault.smudged_timing }
  marks = dark_runs(track)
  if marks.size != expected { fail Fault.timing_count(expected, marks.size) }
  if not (is_evenly_spaced(marks) and is_evenly_thick(marks)) { fail Fault.uneven_timing }
  marks
}

pub fn dark_runs(track: [Darkness]) -> List<Span> {
  claim are_the_marks(track, result)

  var runs = List<Span>()
  for y, cell in track {
    invariant runs.size
      == range_list(0, y).count(at => track[at] >= 6 and (at == 0 or track[at - 1] < 6))
    invariant every run in runs { is_mark(track[..y], run) }
    invariant every at in 1..runs.size { runs[at - 1].end < runs[at].start }
    invariant if y > 0 and track[y - 1] >= 6 { runs.size > 0 and runs[runs.size - 1].end == y }

    if cell < min_dark { continue }
    if y > 0 and track[y - 1] >= min_dark {
      last = runs.size - 1
      runs[last] = Span { start: runs[last].start, end: y + 1 }
    } else {
      runs.push(Span { start: y, end: y + 1 })
    }
  }

  runs
}

// A sheet that has lost one mark and gained a stray one has the right count, but its answers would
// be read into the wrong rows. Usually the lost mark doubles a step, or the stray one halves
// another. Where neither does, only stray ink gives the damage away.
fn is_evenly_spaced(marks: [Span]) -> Bool {
  claim result == not has_doubled_step(marks)

  doubled_centers = marks.map(mark => mark.start + mark.end)
  var steps = List<Int>()
  for at in 1..marks.size { steps.push(doubled_centers[at] - doubled_centers[at - 1]) }
  prove steps == steps_between(marks)
  shortest = steps.min() else return true
  steps.all(step => step < 2 * shortest)
}

// Two marks that have run together would be read as one row, and a mark that has worn thin would
// hide most of its bubbles. Exactly twice as thick is allowed, since a mark of a line and a half
// covers one line or two.
fn is_evenly_thick(marks: [Span]) -> Bool {
  claim result == not has_odd_thickness(marks)

  thinnest = marks.min_by(mark => mark.size()) else return true
  marks.all(mark => mark.size() <= 2 * thinnest.size())
}
