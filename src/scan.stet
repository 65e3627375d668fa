// One feed of a sheet: what the machine read, and what an operator has decided.
import ./answer { Answer, Decision }
import ./bubbles { Bubble }
import ./fault { Fault }
import ./form { Form }
import ./grid { Grid, Span }
import ./reader { Reading }
import ./refusal { Refusal }
import ./sheet_id { SheetId }

part settle

// Only a clear sheet has been read with confidence. A settled one has had a person's help.
pub type Status = clear | ambiguous | settled | unreadable(Fault)

// A sheet that has been fed, any that it dragged along, and what was read.
pub type Scan {
  pub readonly id: SheetId,
  pub readonly dragged: SheetId?,
  pub readonly form: Frozen<Form>,  // The one that was in force at the feed.
  pub readonly sheet: ProofOnly<Grid>,  // As it was fed. The reading has the cells that are needed.
  pub readonly reading: Reading,  // The machine's own, which no decision changes.
  pub readonly decisions: Map<Int, Decision> = Map(),  // By row.
}
  claim if @dragged is none {
    @reading == reader.read_sheet(@form.value, @sheet)
  } else {
    @reading is :unreadable(:double_feed)
  }

  // A person's answer stands only in a row that was read as `?`, and is never a clean or erased
  // bubble.
  claim every row: Int {
    if @decisions.get(row) is some(decision) { @refusal_of(row, decision) is none }
  }

pub fn Scan.new(id: SheetId, dragged: SheetId?, take form: Frozen<Form>, take sheet: Grid) -> Scan {
  spec as_fed = sheet
  reading: Reading = match dragged {
    none => reader.read_sheet(form.value, sheet)
    some(_) => :unreadable(:double_feed)
  }

  Scan { id, dragged, form, sheet: proof_only(as_fed), reading }
}

// For claims: the two differ in nothing but their decisions.
pub spec fn Scan.is_same_feed(self, other: Scan) -> Bool {
  @id == other.id
    and @dragged == other.dragged
    and @form == other.form
    and @sheet == other.sheet
    and @reading == other.reading
}

// What a caller is shown, and may name in a STACK. A sheet with a fault has none.
pub fn Scan.answers(self) -> List<Answer> {
  claim result.size == if @reading is :rows(_, rows) { rows.size } else { 0 }

  // A row shows its decision if it has one, and is `?` just while it's still in doubt.
  claim if @reading is :rows(_, rows) {
    every at, shown in result {
      match @decisions.get(at) {
        some(decision) => shown == decision.answer()
        none => shown == rows[at].answer and shown is not :void
      }
    }
  }

  :rows(_, rows) = @reading else return []
  List.filled_by(rows.size, at => match rows[at].answer {
    :ambiguous => @decisions.get(at)?.answer() else Answer.ambiguous
    own => own
  })
}

pub fn Scan.has_answers(self, named: List<Answer>) -> Bool {
  @reading is :rows(_, _) and @answers() == named
}

// For claims: there's no fault, and every row that was read as `?` has been settled.
pub spec fn Scan.has_no_doubt(self) -> Bool {
  @reading is :rows(_, rows)
    and every at, row in rows { row.answer is not :ambiguous or @decisions.has(at) }
}

pub fn Scan.status(self) -> Status {
  claim match result {
    :clear => @has_no_doubt() and every row: Int { not @decisions.has(row) }
    :settled => @has_no_doubt() and any row: Int { @decisions.has(row) }
    :ambiguous => @reading is :rows(_, _) and not @has_no_doubt()
    :unreadable(fault) => @reading == :unreadable(fault)
  }

  match @reading {
    :unreadable(fault) => :unreadable(fault)
    :rows(_, rows) => {
      for at, row in rows {
        if row.answer is :ambiguous and not @decisions.has(at) { return :ambiguous }
      }

      if @decisions.is_empty() { :clear } else { :settled }
    }
  }
}
