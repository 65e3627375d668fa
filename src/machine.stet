// The one machine that all callers share, and the rules for moving sheets through it.
import shared_state { SharedState, Table, Visitor }
import ./form { Form }
import ./grid { Grid }
import ./reader { Reading, Status }
import ./refusal { Refusal }

const max_sheets = 20_000  // Between one reset and the next.

pub shared port Scanner = SharedState<Machine>

// Sheets are numbered from 1, in the order that they're loaded.
pub type SheetId = Int

// A sheet that has been fed, any that it dragged along, and what was read.
pub data Scan { id: SheetId, dragged: SheetId? = none, reading: Reading }

pub type Tray = accepted | aside

pub data Counts { loaded: Int, hopper: Int, path: Int, accepted: Int, aside: Int }

pub type Machine {
  form: Frozen<Form>? = none,
  first_id: SheetId = 1,  // The first number since the last reset.
  next_to_feed: SheetId = 1,
  next_to_load: SheetId = 1,
  hopper: Table<SheetId, Grid> = Table(),
  stuck_to: Table<SheetId, SheetId> = Table(),  // For each top sheet of a pair, the one below it.
  path: Frozen<Scan>? = none,  // Frozen, like the form, so that each change doesn't copy it.
  accepted: Table<SheetId, Status> = Table(),
  aside: Table<SheetId, Status> = Table(),
}
  // No sheet is lost or counted twice.
  claim @hopper.size() + count_in(@path) + @accepted.size() + @aside.size()
    == @next_to_load - @first_id
  claim 1 <= @first_id <= @next_to_feed <= @next_to_load
  claim every id: SheetId { @hopper.has(id) == (@next_to_feed <= id < @next_to_load) }
  claim every id: SheetId {
    Int(is_in(@path, id)) + Int(@accepted.has(id)) + Int(@aside.has(id))
      == Int(@first_id <= id < @next_to_feed)
  }

  // The accepted stack has only sheets that were read with confidence.
  claim every id: SheetId {
    if @accepted.get(id) is some(status) { status is :clear }
  }

spec fn is_in(path: Frozen<Scan>?, id: SheetId) -> Bool {
  path is some(scan) and (scan.id == id or scan.dragged == id)
}

fn count_in(path: Frozen<Scan>?) -> Int {
  scan = path else return 0
  if scan.dragged is none { 1 } else { 2 }
}

fn Machine.visit_tables(edit self, edit visitor: Visitor) {
  @hopper.visit(edit visitor)
  @stuck_to.visit(edit visitor)
  @accepted.visit(edit visitor)
  @aside.visit(edit visitor)
}

pub fn new() -> SharedState<Machine> { shared_state.new(Machine {}, Machine.visit_tables) }

// Takes away the form and every sheet. The numbers carry on, so that a late command for an old
// sheet can't move a new one.
pub fn Machine.reset(edit self) {
  id = @next_to_load
  self = Machine { first_id: id, next_to_feed: id, next_to_load: id }
}

fn Machine.loaded(self) -> Int { @next_to_load - @first_id }

// The form applies to sheets that are fed from now on. A sheet in the path keeps its reading.
pub fn Machine.set_form(edit self, take form: Form) { @form = Frozen.of(form) }

// Puts a sheet at the back of the hopper.
pub fn Machine.load(edit self, take grid: Grid) -> SheetId {
  if @loaded() >= max_sheets { fail Refusal.full }
  id = @next_to_load
  @hopper.put(id, grid)
  @next_to_load += 1
  id
}

// Loads two sheets that will be fed together, and returns their numbers.
pub fn Machine.load_stuck(edit self, take top: Grid, take bottom: Grid) -> (SheetId, SheetId) {
  if @loaded() + 2 > max_sheets { fail Refusal.full }
  top_id = @load(top)
  bottom_id = @load(bottom)
  @stuck_to.put(top_id, bottom_id)
  (top_id, bottom_id)
}

// Reads the sheet at the front of the hopper, which then waits in the path.
pub fn Machine.feed(edit self) -> Scan {
  if @path is not none { fail Refusal.path_occupied }
  form = @form else fail Refusal.no_form
  id = @next_to_feed
  sheet = @hopper.get(id) else fail Refusal.hopper_empty
  scan = match @stuck_to.get(id) {
    none => Scan { id, reading: reader.read_sheet(form.value, sheet) }
    some(below) => Scan { id, dragged: below, reading: :unreadable(:double_feed) }
  }

  @hopper.remove(id)
  if scan.dragged is some(below) { @hopper.remove(below) }
  @path = Frozen.of(scan)
  @next_to_feed += count_in(@path)
  scan
}

pub fn Machine.waiting(self) -> Scan { (@path else fail Refusal.path_empty).value }

// Moves the waiting sheet to a tray, and returns that tray. It's the one that was asked for, unless
// the sheet has to be diverted.
pub fn Machine.eject(edit self, id: SheetId, wanted: Tray) -> Tray {
  scan = @waiting()
  if scan.id != id { fail Refusal.wrong_sheet }
  status = scan.reading.status()
  tray = if status is :clear { wanted } else { Tray.aside }
  @path = none
  edit sheets = if tray is :accepted { @accepted } else { @aside }
  sheets.put(id, status)
  if scan.dragged is some(below) { sheets.put(below, status) }
  tray
}

// Lists a tray's sheets, in the order that they arrived.
pub fn Machine.contents(self, tray: Tray) -> List<(SheetId, Status)> {
  sheets = if tray is :accepted { @accepted } else { @aside }
  sheets.keys().sorted().map(id => (id, sheets.at(id)))
}

pub fn Machine.counts(self) -> Counts {
  Counts {
    loaded: @loaded(),
    hopper: @hopper.size(),
    path: count_in(@path),
    accepted: @accepted.size(),
    aside: @aside.size(),
  }
}
