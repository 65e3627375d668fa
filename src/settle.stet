// An operator's work on a sheet in the path: the rules of VIEW and SETTLE.
part of scan

// The cells of one row's bubbles, and the columns that each covers.
pub data View { bubbles: List<Bubble>, columns: List<Span> }

pub fn Scan.view(self, row: Int) -> View {
  claim match @reading {
    :unreadable(_) => fails Refusal.unreadable
    :rows(_, rows) => if 0 <= row < rows.size { succeeds } else { fails Refusal.bad_row }
  }

  // These very cells give the answer and the erasures that were reported.
  claim if succeeds and @reading is :rows(aligned, rows) {
    result.columns == @form.rows[row]
      and result.bubbles == aligned.judged_cells(@form.value, row)
      and bubbles.is_right_answer(rows[row].answer, result.bubbles)
      and rows[row].erasures == bubbles.erasures_in(result.bubbles)
  }

  :rows(aligned, rows) = @reading else fail Refusal.unreadable
  if not (0 <= row < rows.size) { fail Refusal.bad_row }
  View { bubbles: aligned.judged_cells(@form.value, row), columns: @form.rows[row] }
}

// For claims: README.md's rule for one decision.
pub spec fn Scan.refusal_of(self, row: Int, decision: Decision) -> Refusal? {
  :rows(aligned, rows) = @reading else return :unreadable
  if rows.get(row)?.answer is not some(:ambiguous) { return :bad_row }
  :choice(chosen) = decision else return none
  cells = aligned.judged_cells(@form.value, row)
  if chosen < cells.size and any cell in cells[chosen] { cell >= 4 } { none } else { :bad_answer }
}

fn Scan.objection_to(self, row: Int, decision: Decision) -> Refusal? {
  claim result == @refusal_of(row, decision)

  :rows(aligned, rows) = @reading else return :unreadable
  if not (0 <= row < rows.size and rows[row].answer is :ambiguous) { return :bad_row }
  :choice(chosen) = decision else return none
  cells = aligned.judged_cells(@form.value, row)
  bubble = cells.get(chosen) else return :bad_answer
  if bubbles.has_pencil(bubble) { none } else { :bad_answer }
}

spec fn decision_after(decisions: [(Int, Decision)], row: Int, before: Decision?) -> Decision? {
  (last_row, last) = decisions.last() else return before
  if last_row == row { last } else { decision_after(decisions[..decisions.size - 1], row, before) }
}

// The same scan, with these decisions added to its own or in place of them.
pub fn Scan.settled(self, decisions: [(Int, Decision)]) -> Scan {
  // It's refused for a fault, or else for the leftmost decision that's wrong, and for nothing else.
  claim if @reading is :unreadable(_) {
    fails Refusal.unreadable
  } else if decisions.find_where(each => @refusal_of(each.0, each.1) is not none) is some(at) {
    fails Refusal(reason) and reason == @refusal_of(decisions[at].0, decisions[at].1)
  } else {
    succeeds
  }

  // Each row that's named gets its last decision, and nothing else changes.
  claim if succeeds {
    every row: Int {
      result.decisions.get(row) == decision_after(decisions, row, @decisions.get(row))
    }
  }

  claim if succeeds { result.is_same_feed(self) }

  if @reading is :unreadable(_) { fail Refusal.unreadable }
  var decided = copy @decisions
  for at, (row, decision) in decisions {
    invariant every done in 0..at { @refusal_of(decisions[done].0, decisions[done].1) is none }

    if @objection_to(row, decision) is some(reason) { fail reason }
    decided[row] = decision
  }

  Scan { ..self, decisions: decided }
}

// The same scan, with just those of these decisions that SETTLE would allow.
pub fn Scan.with_allowed(take self, take decisions: Map<Int, Decision>) -> Scan {
  claim result.is_same_feed(old self)
  claim every row: Int {
    if (old decisions).get(row) is some(decision) and result.refusal_of(row, decision) is none {
      result.decisions.get(row) == decision
    } else {
      not result.decisions.has(row)
    }
  }

  decisions.retain((row, decision) => @objection_to(row, decision) is none)
  Scan { ..self, decisions }
}

// The harm: a person overrules the machine, revives what the candidate rubbed out, or has their
// work taken for the machine's.
pub proof fn a_decision_is_harmless(scan: Scan, row: Int) {
  claim if scan.decisions.get(row) is some(decision) {
    scan.status() is not :clear
      and scan.reading is :rows(_, rows)
      and 0 <= row < rows.size
      and rows[row].answer is :ambiguous
      and (if decision is :choice(chosen) { not rows[row].erasures.has(chosen) })
  }
}
