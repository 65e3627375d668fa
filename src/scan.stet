// One feed of a sheet: what the machine read, and what an operator has decided.
import ./answer { Answer, Decision }
import ./bubbles { Bubble }
import ./fault { Fault }
import ./form { Form }
import ./grid { Grid, Span }
import ./machine { SheetId }
import ./outline { Outline }
import ./reader { Reading }
import ./refusal { Refusal }

// Only a clear sheet has been read with confidence. A settled one has had a person's help.
pub type Status = clear | ambiguous | settled | unreadable(Fault)

// A sheet that has been fed, any that it dragged along, and what was read.
pub type Scan {
  pub readonly id: SheetId,
  pub readonly dragged: SheetId?,
  pub readonly form: Frozen<Form>,  // The one that was in force at the feed.
  pub readonly sheet: ProofOnly<Grid>,  // As it was fed. The reading has the cells that are needed.
  pub readonly reading: Reading,  // The machine's own, which no decision changes.
  pub readonly decisions: Map<Int, Decision> = Map(),  // By row.
}
  claim if @dragged is none {
    @reading == reader.read_sheet(@form.value, @sheet)
  } else {
    @reading is :unreadable(:double_feed)
  }

  // A person's answer stands only in a row that was read as `?`, and is never a clean or erased
  // bubble.
  claim every row: Int {
    if @decisions.get(row) is some(decision) { @refusal_of(row, decision) is none }
  }

// The cells of one row's bubbles, and the columns that each covers.
pub data View { bubbles: List<Bubble>, columns: List<Span> }

pub fn Scan.new(id: SheetId, dragged: SheetId?, take form: Frozen<Form>, take sheet: Grid) -> Scan {
  spec as_fed = sheet
  reading: Reading = match dragged {
    none => reader.read_sheet(form.value, sheet)
    some(_) => :unreadable(:double_feed)
  }

  Scan { id, dragged, form, sheet: proof_only(as_fed), reading }
}

pub fn Scan.view(self, row: Int) -> View {
  claim match @reading {
    :unreadable(_) => fails Refusal.unreadable
    :rows(_, rows) => if 0 <= row < rows.size { succeeds } else { fails Refusal.bad_row }
  }

  claim if succeeds {
    result.bubbles == @judged_cells(row) and result.columns == @form.rows[row]
  }

  :rows(_, rows) = @reading else fail Refusal.unreadable
  if not (0 <= row < rows.size) { fail Refusal.bad_row }
  View { bubbles: @judged_cells(row), columns: @form.rows[row] }
}

fn Scan.judged_cells(self, at: Int) -> List<Bubble> {
  proved require @reading is :rows(_, rows) and 0 <= at < rows.size

  // These very cells give the answer and the erasures that were reported.
  claim @reading is :rows(aligned, rows)
    and result == @form.rows[at].map(columns => aligned.upright.patch(aligned.marks[at], columns))
    and bubbles.is_right_answer(rows[at].answer, result)
    and rows[at].erasures == bubbles.erasures_in(result)

  :rows(aligned, _) = @reading else panic("the sheet was read")
  reader.judged_cells(aligned.upright, aligned.marks[at], @form.rows[at])
}

// For claims: README.md's rule for one decision.
pub spec fn Scan.refusal_of(self, row: Int, decision: Decision) -> Refusal? {
  :rows(_, rows) = @reading else return :unreadable
  if rows.get(row)?.answer is not some(:ambiguous) { return :bad_row }
  :choice(chosen) = decision else return none
  cells = @judged_cells(row)
  if chosen < cells.size and any cell in cells[chosen] { cell >= 4 } { none } else { :bad_answer }
}

spec fn decision_after(decisions: [(Int, Decision)], row: Int, before: Decision?) -> Decision? {
  (last_row, last) = decisions.last() else return before
  if last_row == row { last } else { decision_after(decisions[..decisions.size - 1], row, before) }
}

// The same scan, with these decisions added to its own or in place of them.
pub fn Scan.settled(self, decisions: [(Int, Decision)]) -> Scan {
  // It's refused for a fault, or else for the leftmost decision that's wrong, and for nothing else.
  claim if @reading is :unreadable(_) {
    fails Refusal.unreadable
  } else if decisions.find_where(each => @refusal_of(each.0, each.1) is not none) is some(at) {
    fails Refusal(reason) and reason == @refusal_of(decisions[at].0, decisions[at].1)
  } else {
    succeeds
  }

  // Each row that's named gets its last decision, and nothing else changes.
  claim if succeeds {
    every row: Int {
      result.decisions.get(row) == decision_after(decisions, row, @decisions.get(row))
    }
  }

  claim if succeeds {
    result.id == @id
      and result.dragged == @dragged
      and result.form == @form
      and result.sheet == @sheet
      and result.reading == @reading
  }

  if @reading is :unreadable(_) { fail Refusal.unreadable }
  var decided = copy @decisions
  for at, (row, decision) in decisions {
    invariant every done in 0..at { @refusal_of(decisions[done].0, decisions[done].1) is none }
    invariant every any_row: Int {
      decided.get(any_row) == decision_after(decisions[..at], any_row, @decisions.get(any_row))
    }

    if @objection_to(row, decision) is some(reason) { fail reason }
    decided[row] = decision
  }

  Scan { ..self, decisions: decided }
}

// A decision between feeds, and the bubbles that it was made for. A sheet has a place for one in
// each row that it could have, from the moment that it's loaded, since memory may be full when
// they're made.
pub data KeptDecision { decision: Decision, outline: Outline }

// For claims: there's a place for each row of a sheet that's this high.
pub spec fn has_room(kept: [KeptDecision?], height: Int) -> Bool { kept.size == (height + 1) / 2 }

pub spec fn holds_nothing(kept: [KeptDecision?]) -> Bool {
  every place in kept { place is none }
}

spec fn kept_in(kept: [KeptDecision?], row: Int) -> KeptDecision? {
  if 0 <= row < kept.size { kept[row] } else { none }
}

spec fn Scan.has_bubbles_of(self, one: KeptDecision, row: Int) -> Bool {
  @form.rows.get(row) is some(columns) and one.outline.traces(columns)
}

pub fn nothing_kept(height: Size) -> List<KeptDecision?> {
  claim has_room(result, height) and holds_nothing(result)

  List.filled(height.ceil_div(2), none)  // Each timing mark needs a gap between it and the next.
}

// For claims: these are just its decisions, each with the bubbles of its row.
pub spec fn Scan.is_kept_in(self, kept: [KeptDecision?]) -> Bool {
  every row: Int {
    match kept_in(kept, row) {
      none => not @decisions.has(row)
      some(one) => @decisions.get(row) == one.decision and @has_bubbles_of(one, row)
    }
  }
}

pub fn Scan.kept(self, height: Size) -> List<KeptDecision?> {
  proved require height == @sheet.lines.size
  claim @is_kept_in(result) and has_room(result, height)

  var kept = nothing_kept(height)
  for row, decision in @decisions {
    kept[row] = KeptDecision { decision, outline: Outline(@form.rows[row]) }
  }

  kept
}

// For claims: it has each of these decisions that's allowed and whose row has the same bubbles, and
// no other.
pub spec fn Scan.is_resumed_from(self, earlier: [KeptDecision?]) -> Bool {
  every row: Int {
    if kept_in(earlier, row) is some(one)
        and @has_bubbles_of(one, row)
        and @refusal_of(row, one.decision) is none {
      @decisions.get(row) == one.decision
    } else {
      not @decisions.has(row)
    }
  }
}

// The same scan, with those of its sheet's kept decisions whose rows still have the same bubbles.
// Each is also checked as SETTLE would, since nothing here shows that they're this sheet's.
pub fn Scan.resumed(take self, earlier: [KeptDecision?]) -> Scan {
  proved require @decisions.is_empty()

  claim result.is_resumed_from(earlier)
  claim if holds_nothing(earlier) { result.decisions.is_empty() }
  claim result.id == (old self).id
    and result.dragged == (old self).dragged
    and result.form == (old self).form
    and result.sheet == (old self).sheet
    and result.reading == (old self).reading

  if earlier.all(place => place is none) { return self }
  var decisions = Map<Int, Decision>()
  for row, place in earlier {
    KeptDecision { decision, outline: made_for } = place else continue
    if @objection_to(row, decision) is none and made_for.matches(@form.rows[row]) {
      decisions[row] = decision
    }
  }

  Scan { ..self, decisions }
}

fn Scan.objection_to(self, row: Int, decision: Decision) -> Refusal? {
  claim result == @refusal_of(row, decision)

  :rows(_, rows) = @reading else return :unreadable
  if not (0 <= row < rows.size and rows[row].answer is :ambiguous) { return :bad_row }
  :choice(chosen) = decision else return none
  cells = @judged_cells(row)
  bubble = cells.get(chosen) else return :bad_answer
  if bubbles.has_pencil(bubble) { none } else { :bad_answer }
}

// What a caller is shown, and may name in a STACK. A sheet with a fault has none.
pub fn Scan.answers(self) -> List<Answer> {
  claim result.size == if @reading is :rows(_, rows) { rows.size } else { 0 }

  // A row shows its decision if it has one, and is `?` just while it's still in doubt.
  claim if @reading is :rows(_, rows) {
    every at, shown in result {
      match @decisions.get(at) {
        some(decision) => shown == decision.answer()
        none => shown == rows[at].answer and shown is not :void
      }
    }
  }

  :rows(_, rows) = @reading else return []
  List.filled_by(rows.size, at => match rows[at].answer {
    :ambiguous => @decisions.get(at)?.answer() else Answer.ambiguous
    own => own
  })
}

// For claims: there's no fault, and every row that was read as `?` has been settled.
pub spec fn Scan.has_no_doubt(self) -> Bool {
  @reading is :rows(_, rows)
    and every at, row in rows { row.answer is not :ambiguous or @decisions.has(at) }
}

pub fn Scan.status(self) -> Status {
  claim match result {
    :clear => @has_no_doubt() and every row: Int { not @decisions.has(row) }
    :settled => @has_no_doubt() and any row: Int { @decisions.has(row) }
    :ambiguous => @reading is :rows(_, _) and not @has_no_doubt()
    :unreadable(fault) => @reading == :unreadable(fault)
  }

  match @reading {
    :unreadable(fault) => :unreadable(fault)
    :rows(_, rows) => {
      for at, row in rows {
        if row.answer is :ambiguous and not @decisions.has(at) { return :ambiguous }
      }

      if @decisions.is_empty() { :clear } else { :settled }
    }
  }
}

// The harm: a person overrules the machine, revives what the candidate rubbed out, or has their
// work taken for the machine's.
pub proof fn a_decision_is_harmless(scan: Scan, row: Int) {
  claim if scan.decisions.get(row) is some(decision) {
    scan.status() is not :clear
      and scan.reading is :rows(_, rows)
      and 0 <= row < rows.size
      and rows[row].answer is :ambiguous
      and (if decision is :choice(chosen) { not rows[row].erasures.has(chosen) })
  }
}

// The harm: an operator's work is lost or altered on the way round, though its row is the same.
pub proof fn no_decision_is_lost(before: Scan, after: Scan, row: Int) {
  require after.sheet == before.sheet and after.reading is :rows(_, _)
  require after.form.rows.get(row) == before.form.rows.get(row)
  require after.is_resumed_from(before.kept(before.sheet.lines.size))

  claim after.decisions.get(row) == before.decisions.get(row)

  if before.decisions.has(row) {
    reader.rows_stand_alone(before.form.value, after.form.value, before.sheet, row)
  }
}

// The harm: a decision is applied to bubbles that its operator wasn't looking at.
pub proof fn no_decision_moves(before: Scan, after: Scan, row: Int) {
  require after.is_resumed_from(before.kept(before.sheet.lines.size))

  claim if after.decisions.has(row) {
    after.decisions.get(row) == before.decisions.get(row)
      and after.form.rows.get(row) == before.form.rows.get(row)
  }

  if after.decisions.has(row) and kept_in(before.kept(before.sheet.lines.size), row) is some(one) {
    outline.traces_one_row(one.outline, before.form.rows[row], after.form.rows[row])
  }
}
