// The one machine that all callers share, and the rules for moving sheets through it.
import shared_state { SharedState, Table, Visitor }
import ./answer { Answer, Decision }
import ./form { Form }
import ./grid { Grid, Packed }
import ./hopper { Hopper }
import ./kept { KeptDecision }
import ./reader
import ./refusal { Refusal }
import ./scan as scans { Scan, Status, View }
import ./sheet_id { SheetId }
import ./trays { Tray, Trays }

const max_sheets = 20_000  // Between one reset and the next.

pub shared port Scanner = SharedState<Machine>

// `kept` is the decisions that it was last set aside with, unless a REFEED has discarded them. They
// have no table of their own, since that would have to grow after the last load that memory allows.
data Sheet { packed: Frozen<Packed>, kept: List<KeptDecision?> }

pub data Counts { loaded: Int, hopper: Int, path: Int, accepted: Int, aside: Int }

pub type Machine {
  form: Frozen<Form>? = none,
  first_id: SheetId = 1,  // The first number since the last reset.
  next_to_load: SheetId = 1,
  sheets: Table<SheetId, Sheet> = Table(),  // Those that may yet be fed.
  hopper: Hopper = Hopper(),
  stuck_to: Table<SheetId, SheetId> = Table(),  // For each top sheet of a pair, the one below it.
  path: Frozen<Scan>? = none,  // Frozen, like the form, so that each change doesn't copy it.
  trays: Trays = Trays(),
}
  // ## Sheets
  // No sheet is lost or counted twice.
  claim 1 <= @first_id <= @next_to_load
  claim @hopper.size() + count_in(@path) + @trays.accepted.size() + @trays.aside.size()
    == @next_to_load - @first_id
  claim every id: SheetId { @places_of(id) == Int(@first_id <= id < @next_to_load) }

  // A sheet has its grid until it's accepted. That's what is fed, and it's never altered.
  claim every id: SheetId {
    @sheets.has(id) == (@first_id <= id < @next_to_load and not @trays.accepted.has(id))
  }
  claim if @path is some(scan) { scan.sheet == @grid_of(scan.id) }
  claim every method {
    every id: SheetId {
      if @sheets.has(id) and id < old @next_to_load { @grid_of(id) == (old self).grid_of(id) }
    }
  }

  // A sheet keeps its turn while it's in the hopper.
  claim every method except [reset] {
    every turn in @hopper.front..old @hopper.back { @hopper.get(turn) == (old @hopper).get(turn) }
  }

  // ## Stuck pairs
  // A pair is two neighbors, and neither of them is in a tray. So neither is ever accepted.
  claim every id: SheetId {
    if @stuck_to.get(id) is some(below) {
      @first_id <= id and below == id + 1 and below < @next_to_load and not @stuck_to.has(below)
    }
  }
  claim every id: SheetId {
    if @stuck_to.get(id) is some(below) { not (@trays.has(id) or @trays.has(below)) }
  }

  // They move together, and are never read.
  claim every turn in @hopper.front..@hopper.back {
    if @hopper.get(turn) is some(id) and @stuck_to.get(id) is some(below) {
      @hopper.get(turn + 1) == below
    }
  }
  claim if @path is some(scan) {
    scan.dragged == @stuck_to.get(scan.id)
      and (scan.dragged is none or scan.reading is :unreadable(:double_feed))
      and every id: SheetId { @stuck_to.get(id) != scan.id }
  }

  // A pair stays stuck until it's set aside, and a sheet that's alone stays alone.
  claim every method except [reset] {
    every id in 0..old @next_to_load {
      @trays.aside.has(id) or @stuck_to.get(id) == (old @stuck_to).get(id)
    }
  }

  // ## Kept decisions
  // A sheet has the same room for them all along, so none has to be found when memory is full.
  claim every id: SheetId {
    if @sheets.get(id) is some(sheet) { kept.has_room(sheet.kept, sheet.packed.height) }
  }

  // The lower sheet of a pair has none.
  claim every id: SheetId {
    if @stuck_to.get(id) is some(below) { kept.holds_nothing(@kept_for(below)) }
  }

  // A new sheet has none. After that, only these commands change them, as their own claims say.
  claim every method except [eject, refeed, reset] {
    every id: SheetId {
      if id < old @next_to_load {
        @kept_for(id) == (old self).kept_for(id)
      } else {
        kept.holds_nothing(@kept_for(id))
      }
    }
  }

  // ## What commands leave alone
  // Each part of the machine is left alone by all but the commands that are listed for it. Their
  // own claims say what those do.
  claim every method except [set_form, reset] { @form == old @form }
  claim every method except [load, load_stuck] { @next_to_load == old @next_to_load }
  claim every method except [load, load_stuck, refeed, reset] { @hopper.back == old @hopper.back }
  claim every method except [feed, reset] { @hopper.front == old @hopper.front }
  claim every method except [feed, settle, eject, reset] { @path == old @path }
  claim every method except [reset] { @first_id == old @first_id }
  claim every method except [eject, reset] {
    every id: SheetId { @trays.accepted.get(id) == (old @trays.accepted).get(id) }
  }
  claim every method except [eject, refeed, reset] {
    every id: SheetId { @trays.aside.get(id) == (old @trays.aside).get(id) }
  }

  // A refused command changes nothing.
  claim every method {
    if fails { identical(self, old self) }
  }

spec fn Machine.places_of(self, id: SheetId) -> Int {
  Int(@hopper.has(id))
    + Int(is_in(@path, id))
    + Int(@trays.accepted.has(id))
    + Int(@trays.aside.has(id))
}

spec fn Machine.grid_of(self, id: SheetId) -> Grid? { @sheets.get(id)?.packed.grid }

spec fn Machine.kept_for(self, id: SheetId) -> [KeptDecision?] {
  if @sheets.get(id) is some(sheet) { sheet.kept } else { [] }
}

spec fn is_in(path: Frozen<Scan>?, id: SheetId) -> Bool {
  path is some(scan) and (scan.id == id or scan.dragged == id)
}

fn count_in(path: Frozen<Scan>?) -> Int {
  scan = path else return 0
  if scan.dragged is none { 1 } else { 2 }
}

fn Machine.visit_tables(edit self, edit visitor: Visitor) {
  @sheets.visit(edit visitor)
  @hopper.visit(edit visitor)
  @stuck_to.visit(edit visitor)
  @trays.visit(edit visitor)
}

pub fn new() -> SharedState<Machine> { shared_state.new(Machine {}, Machine.visit_tables) }

// Takes away the form and every sheet. The numbers carry on, so that a late command for an old
// sheet can't move a new one.
pub fn Machine.reset(edit self) {
  claim @form is none and @loaded() == 0

  id = @next_to_load
  self = Machine { first_id: id, next_to_load: id }
}

fn Machine.loaded(self) -> Int { @next_to_load - @first_id }

// The form applies to sheets that are fed from now on. A sheet in the path keeps its reading.
pub fn Machine.set_form(edit self, take form: Form) {
  claim @form is some(current) and current.value == old form

  @form = Frozen.of(form)
}

// Puts a sheet at the back of the hopper.
pub fn Machine.load(edit self, grid: Grid) -> SheetId {
  claim succeeds == (old @loaded() < 20_000)
  claim @loaded() == old @loaded() + Int(succeeds)
  claim if succeeds {
    result == old @next_to_load and @grid_of(result) == grid and not @stuck_to.has(result)
  }

  claim if succeeds {
    @hopper.get(old @hopper.back) == result and @hopper.back == old @hopper.back + 1
  }

  if @loaded() >= max_sheets { fail Refusal.full }
  id = @next_to_load
  places = kept.empty_places(grid.lines.size)
  @sheets.put(id, Sheet { packed: Frozen.of(grid.packed()), kept: places })
  @hopper.push(id)
  @next_to_load += 1
  id
}

// Loads two sheets that will be fed together, and returns their numbers.
pub fn Machine.load_stuck(edit self, top: Grid, bottom: Grid) -> (SheetId, SheetId) {
  claim succeeds == (old @loaded() + 2 <= 20_000)
  claim @loaded() == old @loaded() + (if succeeds { 2 } else { 0 })
  claim if succeeds {
    result.0 == old @next_to_load and @stuck_to.get(result.0) == result.1
  }

  claim if succeeds { @grid_of(result.0) == top and @grid_of(result.1) == bottom }

  claim if succeeds {
    @hopper.get(old @hopper.back) == result.0 and @hopper.back == old @hopper.back + 2
  }

  if @loaded() + 2 > max_sheets { fail Refusal.full }
  top_id = @load(top)
  bottom_id = @load(bottom)
  @stuck_to.put(top_id, bottom_id)
  (top_id, bottom_id)
}

// Reads the sheet at the front of the hopper, which then waits in the path.
pub fn Machine.feed(edit self) -> Scan {
  claim succeeds
    == (old @path is none and old @form is not none and old @hopper.front < old @hopper.back)
  claim @loaded() == old @loaded()
  claim if succeeds {
    result.id == (old @hopper).get(old @hopper.front)
      and @path is some(scan)
      and scan.value == result
  }

  claim if succeeds { result.form == old @form }
  claim if succeeds { kept.is_resumed_from(result, (old self).kept_for(result.id)) }
  claim if succeeds and result.dragged is none {
    old @form is some(form)
      and (old @sheets).get(result.id) is some(sheet)
      and result.reading == reader.read_sheet(form.value, sheet.packed.grid)
  }

  if @path is not none { fail Refusal.path_occupied }
  form = @form else fail Refusal.no_form
  id = @hopper.get(@hopper.front) else fail Refusal.hopper_empty
  sheet = @sheets.at(id)
  grid = sheet.packed.value.unpacked()
  scan = kept.resume(Scan(id, @stuck_to.get(id), form, grid), sheet.kept)
  @hopper.remove_front()
  if scan.dragged is not none { @hopper.remove_front() }
  @path = Frozen.of(scan)
  scan
}

pub fn Machine.waiting(self) -> Scan {
  claim if @path is some(scan) {
    succeeds and result == scan.value
  } else {
    fails Refusal.path_empty
  }

  (@path else fail Refusal.path_empty).value
}

// The waiting sheet, for a command that has to name it.
fn Machine.named(self, id: SheetId) -> Frozen<Scan> {
  scan = @path else fail Refusal.path_empty
  if scan.id != id { fail Refusal.wrong_sheet }
  scan
}

pub fn Machine.view(self, id: SheetId, row: Int) -> View {
  claim if succeeds {
    @path is some(scan) and scan.id == id and result == scan.value.view(row)
  }

  claim succeeds
    == (@path is some(scan)
      and scan.id == id
      and scan.reading is :rows(_, rows)
      and 0 <= row < rows.size)

  @named(id).value.view(row)
}

// Records all of the decisions or none, and returns the reading as it then stands.
pub fn Machine.settle(edit self, id: SheetId, decisions: [(Int, Decision)]) -> Scan {
  claim if succeeds {
    old @path is some(scan) and scan.id == id and result == scan.value.settled(decisions)
  }

  claim if succeeds { @path is some(scan) and scan.value == result }
  claim succeeds
    == (old @path is some(scan)
      and scan.id == id
      and scan.reading is :rows(_, _)
      and every (row, decision) in decisions { scan.value.refusal_of(row, decision) is none })

  scan = @named(id).value.settled(decisions)
  @path = Frozen.of(scan)
  scan
}

// Moves the waiting sheet to a tray, and returns that tray. It's the one that was asked for, unless
// the sheet has to be diverted. A caller that gives `answers` moves only a sheet that has them.
pub fn Machine.eject(edit self, id: SheetId, wanted: Tray, answers: List<Answer>?) -> Tray {
  claim succeeds
    == (old @path is some(scan)
      and scan.id == id
      and (answers is none or (scan.reading is :rows(_, _) and answers == scan.value.answers())))
  claim if succeeds { @path is none }
  claim @loaded() == old @loaded()

  // A sheet is accepted exactly when that's asked for and every row has been read without doubt
  // or has been settled.
  claim if succeeds and old @path is some(scan) {
    (result is :accepted) == (wanted is :accepted and scan.value.has_no_doubt())
  }

  // The harm: a candidate who wrote something scores nothing, and nobody looks at the paper.
  claim if succeeds and result is :accepted and old @path is some(scan) {
    scan.reading is :rows(_, rows)
      and (reader.is_unused(scan.sheet) or any row in rows { row.answer is not :blank })
  }

  // What was in the path goes to the tray that's reported, and nothing else moves.
  claim every other: SheetId {
    @trays.accepted.has(other)
        == ((old @trays.accepted).has(other)
          or (succeeds and result is :accepted and is_in(old @path, other)))
      and @trays.aside.has(other)
        == ((old @trays.aside).has(other)
          or (succeeds and result is :aside and is_in(old @path, other)))
  }

  // A sheet is listed last, with the status that it had in the path, and the others keep their
  // places and statuses. A pair's top sheet comes first.
  claim every other: SheetId {
    if succeeds and old @path is some(scan) and is_in(old @path, other) {
      (@trays.accepted.get(other) else @trays.aside.get(other)) is some(sheet)
        and sheet.status == scan.value.status()
        and sheet.arrival == old @trays.arrivals + Int(other != id)
    } else {
      @trays.accepted.get(other) == (old @trays.accepted).get(other)
        and @trays.aside.get(other) == (old @trays.aside).get(other)
    }
  }

  // A sheet that was read is set aside with just the decisions that it had in the path.
  claim if succeeds and result is :aside and old @path is some(scan) {
    scan.reading is :unreadable(_) or kept.is_kept_in(scan.value, @kept_for(id))
  }

  // The harm: an operator's work is lost, though its sheet wasn't read again.
  claim every other: SheetId {
    @kept_for(other) == (old self).kept_for(other)
      or (other == id and old @path is some(scan) and scan.reading is :rows(_, _))
  }

  scan = @named(id)
  if answers is some(named) and not scan.value.has_answers(named) { fail Refusal.answers_differ }

  status = scan.value.status()
  tray = trays.tray_for(status, wanted)
  @path = none
  @trays.add(tray, id, status)
  match tray {
    :accepted => @sheets.remove(id)
    :aside => keep_decisions(edit @sheets, scan.value)
  }

  if scan.dragged is some(below) {
    @stuck_to.remove(id)  // A pair comes apart in the tray.
    @trays.add(tray, below, status)
  }

  tray
}

// After a fault, a sheet keeps the decisions that it came with.
fn keep_decisions(edit sheets: Table<SheetId, Sheet>, scan: Scan) {
  proved require sheets.get(scan.id) is some(sheet) and scan.sheet == sheet.packed.grid
  claim every id: SheetId { sheets.has(id) == (old sheets).has(id) }

  if scan.reading is :unreadable(_) { return }
  edit sheet = sheets.at_to_edit(scan.id)
  sheet.kept = kept.decisions_of(scan, sheet.packed.height)
}

// Moves a sheet from the aside tray to the back of the hopper, where it's stuck to no other.
pub fn Machine.refeed(edit self, id: SheetId, keeps_decisions: Bool) {
  claim if (old @trays.aside).has(id) { succeeds } else { fails Refusal.not_aside }
  claim if succeeds {
    @hopper.get(old @hopper.back) == id and @hopper.back == old @hopper.back + 1
  }

  claim if succeeds {
    not (@trays.aside.has(id) or @stuck_to.has(id) or @stuck_to.has(id - 1))
  }

  claim every other: SheetId {
    other == id or @trays.aside.get(other) == (old @trays.aside).get(other)
  }

  // Its decisions go with it exactly when that's asked for, and other sheets keep theirs.
  claim every other: SheetId {
    if succeeds and other == id and not keeps_decisions {
      kept.holds_nothing(@kept_for(other))
    } else {
      @kept_for(other) == (old self).kept_for(other)
    }
  }

  if not @trays.aside.has(id) { fail Refusal.not_aside }
  if not keeps_decisions {
    edit sheet = @sheets.at_to_edit(id)
    sheet.kept = kept.empty_places(sheet.packed.height)
  }

  @trays.remove_from_aside(id)
  @hopper.push(id)
}

// Lists a tray's sheets, in the order that they last arrived.
pub fn Machine.contents(self, tray: Tray) -> List<(SheetId, Status)> {
  claim result == @trays.contents(tray, @first_id, @next_to_load)

  @trays.contents(tray, @first_id, @next_to_load)
}

pub fn Machine.counts(self) -> Counts {
  claim result.hopper + result.path + result.accepted + result.aside == result.loaded
  claim result.loaded == @next_to_load - @first_id
  claim result.hopper == @hopper.back - @hopper.front
  claim result.accepted == @trays.accepted.size() and result.aside == @trays.aside.size()

  Counts {
    loaded: @loaded(),
    hopper: @hopper.size(),
    path: count_in(@path),
    accepted: @trays.accepted.size(),
    aside: @trays.aside.size(),
  }
}
