// One feed of a sheet: what the machine read, and what an operator has decided.
import ./bubbles { Bubble, Row }
import ./form { Form }
import ./grid { Grid, Span }
import ./machine { SheetId }
import ./reader { Reading, Status }
import ./refusal { Refusal }

// A person's answer. It's a type apart from the machine's, so that neither can pass for the other.
pub type Verdict = choice(u8) | blank | void

// A sheet's decisions between feeds, with row 1 first. Every sheet may have these when memory is
// already full, and a Map would take many times the room.
pub type Kept = List<Verdict?>

// In this module rows count from 1, as they do for callers.
pub data Decision { row: Int, verdict: Verdict }

// A sheet that has been fed, any that it dragged along, and what was read.
pub type Scan {
  pub readonly id: SheetId,
  pub readonly dragged: SheetId?,
  pub readonly form: Frozen<Form>,  // The one that was in force at the feed.
  pub readonly sheet: Frozen<Grid>,
  pub readonly reading: Reading,  // The machine's own, which no decision changes.
  pub readonly verdicts: Map<Int, Verdict> = Map(),  // By row.
}
  claim if @dragged is none {
    @reading == reader.read_sheet(@form.value, @sheet.value)
  } else {
    @reading is :unreadable(:double_feed)
  }

  // A person's answer stands only in a row that was read as `?`, and is never a clean or erased
  // bubble.
  claim every row: Int {
    if @verdicts.get(row) is some(verdict) { @refusal_of(Decision { row, verdict }) is none }
  }

// The cells of one row's bubbles, and the columns that each covers.
pub data View { bubbles: List<Bubble>, columns: List<Span> }

pub fn Scan.new(
  id: SheetId,
  dragged: SheetId?,
  take form: Frozen<Form>,
  take sheet: Frozen<Grid>,
) -> Scan {
  reading: Reading = match dragged {
    none => reader.read_sheet(form.value, sheet.value)
    some(_) => :unreadable(:double_feed)
  }

  Scan { id, dragged, form, sheet, reading }
}

pub fn Scan.view(self, row: Int) -> View {
  claim match @reading {
    :unreadable(_) => fails Refusal.unreadable
    :rows(_, rows) => if 1 <= row <= rows.size { succeeds } else { fails Refusal.bad_row }
  }

  claim if succeeds {
    result.bubbles == reader.judged_cells(@form.value, @sheet.value)[row - 1]
      and result.columns == @form.rows[row - 1]
  }

  :rows(_, rows) = @reading else fail Refusal.unreadable
  if not (1 <= row <= rows.size) { fail Refusal.bad_row }
  cells = reader.judged_cells(@form.value, @sheet.value)
  View { bubbles: cells[row - 1], columns: @form.rows[row - 1] }
}

// For claims: README.md's rule for one decision.
pub spec fn Scan.refusal_of(self, decision: Decision) -> Refusal? {
  :rows(_, rows) = @reading else return :unreadable
  if rows.get(decision.row - 1)?.answer is not some(:ambiguous) { return :bad_row }
  :choice(chosen) = decision.verdict else return none
  cells = reader.judged_cells(@form.value, @sheet.value)[decision.row - 1]
  if chosen < cells.size and any cell in cells[chosen] { cell >= 4 } { none } else { :bad_answer }
}

spec fn verdict_after(decisions: [Decision], row: Int, before: Verdict?) -> Verdict? {
  last = decisions.last() else return before
  if last.row == row {
    last.verdict
  } else {
    verdict_after(decisions[..decisions.size - 1], row, before)
  }
}

// The same scan, with these decisions added to its own or in place of them.
pub fn Scan.settled(self, decisions: [Decision]) -> Scan {
  // It's refused for a fault, or else for the leftmost decision that's wrong, and for nothing else.
  claim if @reading is :unreadable(_) {
    fails Refusal.unreadable
  } else if decisions.find_where(each => @refusal_of(each) is not none) is some(at) {
    fails Refusal(reason) and reason == @refusal_of(decisions[at])
  } else {
    succeeds
  }

  // Each row that's named gets its last decision, and nothing else changes.
  claim if succeeds {
    every row: Int {
      result.verdicts.get(row) == verdict_after(decisions, row, @verdicts.get(row))
    }
  }

  claim if succeeds {
    result.id == @id
      and result.dragged == @dragged
      and result.form == @form
      and result.sheet == @sheet
      and result.reading == @reading
  }

  :rows(_, rows) = @reading else fail Refusal.unreadable
  cells = reader.judged_cells(@form.value, @sheet.value)
  var verdicts = copy @verdicts
  for at, decision in decisions {
    invariant every done in 0..at { @refusal_of(decisions[done]) is none }
    invariant every any_row: Int {
      verdicts.get(any_row) == verdict_after(decisions[..at], any_row, @verdicts.get(any_row))
    }

    if objection_to(decision, rows, cells) is some(reason) { fail reason }
    verdicts[decision.row] = decision.verdict
  }

  Scan { ..self, verdicts }
}

pub spec fn verdict_in(kept: [Verdict?], row: Int) -> Verdict? {
  if 1 <= row <= kept.size { kept[row - 1] } else { none }
}

pub fn Scan.kept(self) -> Kept {
  claim every row: Int { verdict_in(result, row) == @verdicts.get(row) }

  if @verdicts.is_empty() { return [] }
  List.filled_by(@form.rows.size, at => @verdicts.get(at + 1))
}

// For claims: it has each of these decisions that's allowed, and no other.
pub spec fn Scan.is_resumed_from(self, earlier: [Verdict?]) -> Bool {
  every row: Int {
    if verdict_in(earlier, row) is some(verdict)
        and @refusal_of(Decision { row, verdict }) is none {
      @verdicts.get(row) == verdict
    } else {
      not @verdicts.has(row)
    }
  }
}

// The same scan, with the decisions from its sheet's last feed. The form may have changed since, so
// any that SETTLE would now refuse are dropped.
pub fn Scan.resumed(take self, earlier: Kept) -> Scan {
  proved require @verdicts.is_empty()

  claim result.is_resumed_from(earlier)
  claim result.id == (old self).id
    and result.dragged == (old self).dragged
    and result.form == (old self).form
    and result.sheet == (old self).sheet
    and result.reading == (old self).reading

  if earlier.is_empty() { return self }
  :rows(_, rows) = @reading else return self
  cells = reader.judged_cells(@form.value, @sheet.value)
  var verdicts = Map<Int, Verdict>()
  for at, decided in earlier {
    verdict = decided else continue
    row = at + 1
    if objection_to(Decision { row, verdict }, rows, cells) is none { verdicts[row] = verdict }
  }

  Scan { ..self, verdicts }
}

fn objection_to(decision: Decision, rows: [Row], cells: [List<Bubble>]) -> Refusal? {
  Decision { row, verdict } = decision
  if not (1 <= row <= rows.size and rows[row - 1].answer is :ambiguous) { return :bad_row }
  :choice(chosen) = verdict else return none
  bubble = cells[row - 1].get(chosen) else return :bad_answer
  if bubbles.has_pencil(bubble) { none } else { :bad_answer }
}

// For claims: there's no fault, and every row that was read as `?` has been settled.
pub spec fn Scan.has_no_doubt(self) -> Bool {
  @reading is :rows(_, rows)
    and every at, row in rows { row.answer is not :ambiguous or @verdicts.has(at + 1) }
}

pub fn Scan.status(self) -> Status {
  claim match result {
    :clear => @has_no_doubt() and every row: Int { not @verdicts.has(row) }
    :settled => @has_no_doubt() and any row: Int { @verdicts.has(row) }
    :ambiguous => @reading is :rows(_, _) and not @has_no_doubt()
    :unreadable(fault) => @reading == :unreadable(fault)
  }

  status = @reading.status()
  if status is :ambiguous and @reading is :rows(_, rows) {
    for at, row in rows {
      if row.answer is :ambiguous and not @verdicts.has(at + 1) { return :ambiguous }
    }

    return :settled
  }

  status
}

// The harm: a person overrules the machine, revives what the candidate rubbed out, or has their
// work taken for the machine's.
pub proof fn a_decision_is_harmless(scan: Scan, row: Int) {
  claim if scan.verdicts.get(row) is some(verdict) {
    scan.status() is not :clear
      and scan.reading is :rows(_, rows)
      and 1 <= row <= rows.size
      and rows[row - 1].answer is :ambiguous
      and (if verdict is :choice(chosen) { not rows[row - 1].erasures.has(chosen) })
  }
}

// The harm: an operator's work is lost or altered on the way round, though the form is the same.
pub proof fn no_decision_is_lost(before: Scan, after: Scan) {
  require before.dragged is none and after.dragged is none
  require after.form == before.form and after.sheet == before.sheet
  require after.is_resumed_from(before.kept())

  claim every row: Int { after.verdicts.get(row) == before.verdicts.get(row) }
}

// The harm: a decision is applied to bubbles that its operator wasn't looking at.
pub proof fn no_decision_moves(before: Scan, after: Scan, row: Int) {
  require after.is_resumed_from(before.kept())

  claim if after.verdicts.has(row) {
    after.verdicts.get(row) == before.verdicts.get(row)
      and after.form.rows.get(row - 1) == before.form.rows.get(row - 1)
  }
}
