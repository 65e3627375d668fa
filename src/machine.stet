// The one machine that all callers share, and the rules for moving sheets through it.
import shared_state { SharedState, Table, Visitor }
import ./form { Form }
import ./grid { Grid }
import ./reader { Reading }
import ./refusal { Refusal }

const max_sheets = 20_000

pub shared port Scanner = SharedState<Machine>

// Sheets are numbered from 1, in the order that they're loaded.
pub type SheetId = Int

// A sheet that has been fed, and what was read from it.
pub data Scan { id: SheetId, reading: Reading }

pub data Counts { loaded: Int, hopper: Int, path: Int }

pub type Machine {
  form: Frozen<Form>? = none,
  loaded: Int = 0,
  next_to_feed: SheetId = 1,
  hopper: Table<SheetId, Grid> = Table(),
  path: Scan? = none,
}
  // No sheet is lost or counted twice.
  claim @hopper.size() + count_in(@path) == @loaded
  claim 1 <= @next_to_feed <= @loaded + 1
  claim every id: SheetId { @hopper.has(id) == (@next_to_feed <= id <= @loaded) }

fn count_in(path: Scan?) -> Int {
  if path is none { 0 } else { 1 }
}

fn Machine.visit_tables(edit self, edit visitor: Visitor) { @hopper.visit(edit visitor) }

pub fn new() -> SharedState<Machine> { shared_state.new(Machine {}, Machine.visit_tables) }

// The form applies to sheets that are fed from now on. A sheet in the path keeps its reading.
pub fn Machine.set_form(edit self, take form: Form) { @form = Frozen.of(form) }

// Puts a sheet at the back of the hopper.
pub fn Machine.load(edit self, take grid: Grid) -> SheetId {
  if @loaded >= max_sheets { fail Refusal.full }
  @loaded += 1
  @hopper.put(@loaded, grid)
  @loaded
}

// Reads the sheet at the front of the hopper, which then waits in the path.
pub fn Machine.feed(edit self) -> Scan {
  if @path is not none { fail Refusal.path_occupied }
  form = @form else fail Refusal.no_form
  id = @next_to_feed
  sheet = @hopper.get(id) else fail Refusal.hopper_empty
  scan = Scan { id, reading: reader.read_sheet(form.value, sheet) }
  @hopper.remove(id)
  @next_to_feed += 1
  @path = scan
  scan
}

pub fn Machine.waiting(self) -> Scan { @path else fail Refusal.path_empty }

pub fn Machine.counts(self) -> Counts {
  Counts { loaded: @loaded, hopper: @hopper.size(), path: count_in(@path) }
}
