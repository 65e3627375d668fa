// Finds a sheet's rows from the timing marks that are printed down its edge.
import ./fault { Fault }
import ./grid { Darkness, Span, max_faint, min_dark }

// For claims: a timing mark begins at each dark cell that doesn't have a dark one above it.
pub spec fn count_marks(track: [Darkness]) -> Int {
  range_list(0, track.size).count(y => track[y] >= 6 and (y == 0 or track[y - 1] < 6))
}

// Returns the lines that each row covers, from top to bottom.
pub fn find_rows(track: [Darkness], expected: Size) -> List<Span> {
  claim if succeeds { result.size == expected and count_marks(track) == expected }

  if track.any(cell => max_faint < cell < min_dark) { fail Fault.smudged_timing }
  marks = dark_runs(track)
  if marks.size != expected { fail Fault.timing_count(expected, marks.size) }
  if not is_evenly_spaced(marks) { fail Fault.uneven_timing }
  marks
}

fn dark_runs(track: [Darkness]) -> List<Span> {
  claim result.size == count_marks(track)

  var runs = List<Span>()
  for y, cell in track {
    if cell < min_dark { continue }
    if y > 0 and track[y - 1] >= min_dark {
      last = runs.size - 1
      runs[last] = Span { start: runs[last].start, end: y + 1 }
    } else {
      runs.push(Span { start: y, end: y + 1 })
    }
  }

  runs
}

// A sheet that has lost one mark and gained a stray one has the right count, but its answers would
// be read into the wrong rows. The lost mark doubles a step, or the stray one halves another.
fn is_evenly_spaced(marks: [Span]) -> Bool {
  doubled_centers = marks.map(mark => mark.start + mark.end)
  var steps = List<Int>()
  for at in 1..marks.size { steps.push(doubled_centers[at] - doubled_centers[at - 1]) }
  shortest = steps.min() else return true
  steps.all(step => step < 2 * shortest)
}
