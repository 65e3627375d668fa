// The decisions that wait with a sheet between its feeds. It has a place for one in each row that
// it could have, from the moment that it's loaded, since memory may be full when they're made.
import ./answer { Decision }
import ./outline { Outline }
import ./reader
import ./scan { Scan }

// A decision, and the bubbles that it was made for.
pub data KeptDecision { decision: Decision, outline: Outline }

// For claims: there's a place for each row of a sheet that's this high.
pub spec fn has_room(places: [KeptDecision?], height: Int) -> Bool {
  places.size == (height + 1) / 2
}

pub spec fn holds_nothing(places: [KeptDecision?]) -> Bool {
  every place in places { place is none }
}

spec fn kept_in(places: [KeptDecision?], row: Int) -> KeptDecision? {
  if 0 <= row < places.size { places[row] } else { none }
}

spec fn has_bubbles_of(scan: Scan, row: Int, kept: KeptDecision) -> Bool {
  scan.form.rows.get(row) is some(columns) and kept.outline.traces(columns)
}

// For claims: these are just the scan's decisions, each with the bubbles of its row.
pub spec fn is_kept_in(scan: Scan, places: [KeptDecision?]) -> Bool {
  every row: Int {
    match kept_in(places, row) {
      none => not scan.decisions.has(row)
      some(kept) => scan.decisions.get(row) == kept.decision and has_bubbles_of(scan, row, kept)
    }
  }
}

// For claims: the scan has each of these decisions that's allowed and whose row has the same
// bubbles, and no other.
pub spec fn is_resumed_from(scan: Scan, places: [KeptDecision?]) -> Bool {
  every row: Int {
    if kept_in(places, row) is some(kept)
        and has_bubbles_of(scan, row, kept)
        and scan.refusal_of(row, kept.decision) is none {
      scan.decisions.get(row) == kept.decision
    } else {
      not scan.decisions.has(row)
    }
  }
}

pub fn empty_places(height: Size) -> List<KeptDecision?> {
  claim has_room(result, height) and holds_nothing(result)

  List.filled(height.ceil_div(2), none)  // Each timing mark needs a gap between it and the next.
}

pub fn decisions_of(scan: Scan, height: Size) -> List<KeptDecision?> {
  proved require height == scan.sheet.lines.size
  claim is_kept_in(scan, result) and has_room(result, height)

  var places = empty_places(height)
  for row, decision in scan.decisions {
    places[row] = KeptDecision { decision, outline: Outline(scan.form.rows[row]) }
  }

  places
}

// Gives a new scan those of its sheet's decisions whose rows still have the same bubbles. Each is
// also checked as SETTLE would, since nothing here shows that they're this sheet's.
pub fn resume(take scan: Scan, places: [KeptDecision?]) -> Scan {
  claim is_resumed_from(result, places) and result.is_same_feed(old scan)

  var decisions = Map<Int, Decision>()
  for row, place in places {
    invariant every any_row: Int {
      if any_row < row
          and kept_in(places, any_row) is some(kept)
          and has_bubbles_of(scan, any_row, kept) {
        decisions.get(any_row) == kept.decision
      } else {
        not decisions.has(any_row)
      }
    }

    kept = place else continue
    if scan.form.rows.get(row) is some(columns) and kept.outline.matches(columns) {
      decisions[row] = kept.decision
    }
  }

  scan.with_allowed(decisions)
}

// The harm: a sheet shows a decision though none was kept for it.
pub proof fn no_decision_appears(after: Scan, places: [KeptDecision?]) {
  require is_resumed_from(after, places) and holds_nothing(places)

  claim after.decisions.is_empty()
}

// The harm: an operator's work is lost or altered on the way round, though its row is the same.
pub proof fn no_decision_is_lost(before: Scan, places: [KeptDecision?], after: Scan, row: Int) {
  require is_kept_in(before, places) and is_resumed_from(after, places)
  require after.sheet == before.sheet and after.reading is :rows(_, _)
  require after.form.rows.get(row) == before.form.rows.get(row)

  claim after.decisions.get(row) == before.decisions.get(row)

  if before.decisions.has(row) {
    reader.rows_stand_alone(before.form.value, after.form.value, before.sheet, row)
  }
}

// The harm: a decision is applied to bubbles that its operator wasn't looking at.
pub proof fn no_decision_moves(before: Scan, places: [KeptDecision?], after: Scan, row: Int) {
  require is_kept_in(before, places) and is_resumed_from(after, places)

  claim if after.decisions.has(row) {
    after.decisions.get(row) == before.decisions.get(row)
      and after.form.rows.get(row) == before.form.rows.get(row)
  }

  if after.decisions.has(row) and kept_in(places, row) is some(kept) {
    outline.traces_one_row(kept.outline, before.form.rows[row], after.form.rows[row])
  }
}
