// One feed of a sheet: what the machine read, and what an operator has decided.
import ./bubbles { Bubble }
import ./fault { Fault }
import ./form { Form }
import ./grid { Grid, Span }
import ./machine { SheetId }
import ./outline { Outline }
import ./reader { Reading }
import ./refusal { Refusal }

// A person's answer. It's a type apart from the machine's, so that neither can pass for the other.
pub type Verdict = choice(u8) | blank | void

// One item of `answers=`, which doesn't say whether a person or the machine gave it.
pub type Symbol = letter(Size) | blank | void | ambiguous

pub table Verdict.symbol(self) -> Symbol {
  :choice(bubble) => :letter(bubble)
  :blank          => :blank
  :void           => :void
}

// A decision between feeds, and the bubbles that it was made for.
pub data Held { verdict: Verdict, outline: Outline }

// A sheet's decisions between feeds, with row 1 first. It has a place for each row that the sheet
// could have, from the moment that it's loaded, since memory may be full when they're made.
pub type Kept = List<Held?>

// In this module rows count from 1, as they do for callers.
pub data Decision { row: Int, verdict: Verdict }

// Only a clear sheet has been read with confidence. A settled one has had a person's help.
pub type Status = clear | ambiguous | settled | unreadable(Fault)

// A sheet that has been fed, any that it dragged along, and what was read.
pub type Scan {
  pub readonly id: SheetId,
  pub readonly dragged: SheetId?,
  pub readonly form: Frozen<Form>,  // The one that was in force at the feed.
  pub readonly sheet: ProofOnly<Grid>,  // As it was fed. The reading has the cells that are needed.
  pub readonly reading: Reading,  // The machine's own, which no decision changes.
  pub readonly verdicts: Map<Int, Verdict> = Map(),  // By row.
}
  claim if @dragged is none {
    @reading == reader.read_sheet(@form.value, @sheet)
  } else {
    @reading is :unreadable(:double_feed)
  }

  // A person's answer stands only in a row that was read as `?`, and is never a clean or erased
  // bubble.
  claim every row: Int {
    if @verdicts.get(row) is some(verdict) { @refusal_of(Decision { row, verdict }) is none }
  }

// The cells of one row's bubbles, and the columns that each covers.
pub data View { bubbles: List<Bubble>, columns: List<Span> }

pub fn Scan.new(id: SheetId, dragged: SheetId?, take form: Frozen<Form>, take sheet: Grid) -> Scan {
  spec as_fed = sheet
  reading: Reading = match dragged {
    none => reader.read_sheet(form.value, sheet)
    some(_) => :unreadable(:double_feed)
  }

  Scan { id, dragged, form, sheet: proof_only(as_fed), reading }
}

pub fn Scan.view(self, row: Int) -> View {
  claim match @reading {
    :unreadable(_) => fails Refusal.unreadable
    :rows(_, rows) => if 1 <= row <= rows.size { succeeds } else { fails Refusal.bad_row }
  }

  claim if succeeds {
    result.bubbles == @judged_cells(row - 1) and result.columns == @form.rows[row - 1]
  }

  :rows(_, rows) = @reading else fail Refusal.unreadable
  if not (1 <= row <= rows.size) { fail Refusal.bad_row }
  View { bubbles: @judged_cells(row - 1), columns: @form.rows[row - 1] }
}

fn Scan.judged_cells(self, at: Int) -> List<Bubble> {
  proved require @reading is :rows(_, rows) and 0 <= at < rows.size

  // These very cells give the answer and the erasures that were reported.
  claim @reading is :rows(aligned, rows)
    and result == @form.rows[at].map(columns => aligned.upright.patch(aligned.marks[at], columns))
    and bubbles.is_right_answer(rows[at].answer, result)
    and rows[at].erasures == bubbles.erasures_in(result)

  :rows(aligned, _) = @reading else panic("the sheet was read")
  reader.judged_cells(aligned.upright, aligned.marks[at], @form.rows[at])
}

// For claims: README.md's rule for one decision.
pub spec fn Scan.refusal_of(self, decision: Decision) -> Refusal? {
  :rows(_, rows) = @reading else return :unreadable
  if rows.get(decision.row - 1)?.answer is not some(:ambiguous) { return :bad_row }
  :choice(chosen) = decision.verdict else return none
  cells = @judged_cells(decision.row - 1)
  if chosen < cells.size and any cell in cells[chosen] { cell >= 4 } { none } else { :bad_answer }
}

spec fn verdict_after(decisions: [Decision], row: Int, before: Verdict?) -> Verdict? {
  last = decisions.last() else return before
  if last.row == row {
    last.verdict
  } else {
    verdict_after(decisions[..decisions.size - 1], row, before)
  }
}

// The same scan, with these decisions added to its own or in place of them.
pub fn Scan.settled(self, decisions: [Decision]) -> Scan {
  // It's refused for a fault, or else for the leftmost decision that's wrong, and for nothing else.
  claim if @reading is :unreadable(_) {
    fails Refusal.unreadable
  } else if decisions.find_where(each => @refusal_of(each) is not none) is some(at) {
    fails Refusal(reason) and reason == @refusal_of(decisions[at])
  } else {
    succeeds
  }

  // Each row that's named gets its last decision, and nothing else changes.
  claim if succeeds {
    every row: Int {
      result.verdicts.get(row) == verdict_after(decisions, row, @verdicts.get(row))
    }
  }

  claim if succeeds {
    result.id == @id
      and result.dragged == @dragged
      and result.form == @form
      and result.sheet == @sheet
      and result.reading == @reading
  }

  if @reading is :unreadable(_) { fail Refusal.unreadable }
  var verdicts = copy @verdicts
  for at, decision in decisions {
    invariant every done in 0..at { @refusal_of(decisions[done]) is none }
    invariant every any_row: Int {
      verdicts.get(any_row) == verdict_after(decisions[..at], any_row, @verdicts.get(any_row))
    }

    if @objection_to(decision) is some(reason) { fail reason }
    verdicts[decision.row] = decision.verdict
  }

  Scan { ..self, verdicts }
}

// For claims: there's a place for each row of a sheet that's this high.
pub spec fn has_room(kept: [Held?], height: Int) -> Bool { kept.size == (height + 1) / 2 }

pub spec fn holds_nothing(kept: [Held?]) -> Bool {
  every place in kept { place is none }
}

spec fn held_in(kept: [Held?], row: Int) -> Held? {
  if 1 <= row <= kept.size { kept[row - 1] } else { none }
}

spec fn Scan.has_bubbles_of(self, held: Held, row: Int) -> Bool {
  @form.rows.get(row - 1) is some(columns) and held.outline.traces(columns)
}

pub fn nothing_kept(height: Size) -> Kept {
  claim has_room(result, height) and holds_nothing(result)

  List.filled(height.ceil_div(2), none)  // Each timing mark needs a gap between it and the next.
}

// For claims: these are just its decisions, each with the bubbles of its row.
pub spec fn Scan.is_kept_in(self, kept: [Held?]) -> Bool {
  every row: Int {
    match held_in(kept, row) {
      none => not @verdicts.has(row)
      some(held) => @verdicts.get(row) == held.verdict and @has_bubbles_of(held, row)
    }
  }
}

pub fn Scan.kept(self, height: Size) -> Kept {
  proved require height == @sheet.lines.size
  claim @is_kept_in(result) and has_room(result, height)

  var kept = nothing_kept(height)
  for row, verdict in @verdicts {
    kept[row - 1] = Held { verdict, outline: Outline(@form.rows[row - 1]) }
  }

  kept
}

// For claims: it has each of these decisions that's allowed and whose row has the same bubbles, and
// no other.
pub spec fn Scan.is_resumed_from(self, earlier: [Held?]) -> Bool {
  every row: Int {
    if held_in(earlier, row) is some(held)
        and @has_bubbles_of(held, row)
        and @refusal_of(Decision { row, verdict: held.verdict }) is none {
      @verdicts.get(row) == held.verdict
    } else {
      not @verdicts.has(row)
    }
  }
}

// The same scan, with those of its sheet's kept decisions whose rows still have the same bubbles.
// Each is also checked as SETTLE would, since nothing here shows that they're this sheet's.
pub fn Scan.resumed(take self, earlier: Kept) -> Scan {
  proved require @verdicts.is_empty()

  claim result.is_resumed_from(earlier)
  claim if holds_nothing(earlier) { result.verdicts.is_empty() }
  claim result.id == (old self).id
    and result.dragged == (old self).dragged
    and result.form == (old self).form
    and result.sheet == (old self).sheet
    and result.reading == (old self).reading

  if earlier.all(place => place is none) { return self }
  var verdicts = Map<Int, Verdict>()
  for at, place in earlier {
    Held { verdict, outline: made_for } = place else continue
    row = at + 1
    if @objection_to(Decision { row, verdict }) is none and made_for.matches(@form.rows[at]) {
      verdicts[row] = verdict
    }
  }

  Scan { ..self, verdicts }
}

fn Scan.objection_to(self, decision: Decision) -> Refusal? {
  claim result == @refusal_of(decision)

  Decision { row, verdict } = decision
  :rows(_, rows) = @reading else return :unreadable
  if not (1 <= row <= rows.size and rows[row - 1].answer is :ambiguous) { return :bad_row }
  :choice(chosen) = verdict else return none
  cells = @judged_cells(row - 1)
  bubble = cells.get(chosen) else return :bad_answer
  if bubbles.has_pencil(bubble) { none } else { :bad_answer }
}

// What a caller is shown, and may name in a STACK. A sheet with a fault has none.
pub fn Scan.answers(self) -> List<Symbol> {
  claim result.size == if @reading is :rows(_, rows) { rows.size } else { 0 }

  // A row shows its decision if it has one, and is `?` just while it's still in doubt.
  claim if @reading is :rows(_, rows) {
    every at, symbol in result {
      match (@verdicts.get(at + 1), symbol) {
        (some(verdict), _) => symbol == verdict.symbol()
        (none, :letter(bubble)) => rows[at].answer == :choice(bubble)
        (none, :blank) => rows[at].answer is :blank
        (none, :ambiguous) => rows[at].answer is :ambiguous
        (none, :void) => false
      }
    }
  }

  :rows(_, rows) = @reading else return []
  List.filled_by(rows.size, at => match rows[at].answer {
    :choice(bubble) => Symbol.letter(bubble)
    :blank => :blank
    :ambiguous => @verdicts.get(at + 1)?.symbol() else :ambiguous
  })
}

// For claims: there's no fault, and every row that was read as `?` has been settled.
pub spec fn Scan.has_no_doubt(self) -> Bool {
  @reading is :rows(_, rows)
    and every at, row in rows { row.answer is not :ambiguous or @verdicts.has(at + 1) }
}

pub fn Scan.status(self) -> Status {
  claim match result {
    :clear => @has_no_doubt() and every row: Int { not @verdicts.has(row) }
    :settled => @has_no_doubt() and any row: Int { @verdicts.has(row) }
    :ambiguous => @reading is :rows(_, _) and not @has_no_doubt()
    :unreadable(fault) => @reading == :unreadable(fault)
  }

  match @reading {
    :unreadable(fault) => :unreadable(fault)
    :rows(_, rows) => {
      for at, row in rows {
        if row.answer is :ambiguous and not @verdicts.has(at + 1) { return :ambiguous }
      }

      if @verdicts.is_empty() { :clear } else { :settled }
    }
  }
}

// The harm: a person overrules the machine, revives what the candidate rubbed out, or has their
// work taken for the machine's.
pub proof fn a_decision_is_harmless(scan: Scan, row: Int) {
  claim if scan.verdicts.get(row) is some(verdict) {
    scan.status() is not :clear
      and scan.reading is :rows(_, rows)
      and 1 <= row <= rows.size
      and rows[row - 1].answer is :ambiguous
      and (if verdict is :choice(chosen) { not rows[row - 1].erasures.has(chosen) })
  }
}

// The harm: an operator's work is lost or altered on the way round, though its row is the same.
pub proof fn no_decision_is_lost(before: Scan, after: Scan, row: Int) {
  require after.sheet == before.sheet and after.reading is :rows(_, _)
  require after.form.rows.get(row - 1) == before.form.rows.get(row - 1)
  require after.is_resumed_from(before.kept(before.sheet.lines.size))

  claim after.verdicts.get(row) == before.verdicts.get(row)

  if before.verdicts.has(row) {
    reader.rows_stand_alone(before.form.value, after.form.value, before.sheet, row - 1)
  }
}

// The harm: a decision is applied to bubbles that its operator wasn't looking at.
pub proof fn no_decision_moves(before: Scan, after: Scan, row: Int) {
  require after.is_resumed_from(before.kept(before.sheet.lines.size))

  claim if after.verdicts.has(row) {
    after.verdicts.get(row) == before.verdicts.get(row)
      and after.form.rows.get(row - 1) == before.form.rows.get(row - 1)
  }

  if after.verdicts.has(row) and held_in(before.kept(before.sheet.lines.size), row) is some(held) {
    outline.traces_one_row(held.outline, before.form.rows[row - 1], after.form.rows[row - 1])
  }
}
