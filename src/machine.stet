// The one machine that all callers share, and the rules for moving sheets through it.
import shared_state { SharedState, Table, Visitor }
import ./grid { Grid }
import ./refusal { Refusal }

const max_sheets = 20_000

pub shared port Scanner = SharedState<Machine>

// Sheets are numbered from 1, in the order that they're loaded.
pub type SheetId = Int

pub data Counts { loaded: Int, hopper: Int }

pub type Machine { loaded: Int = 0, hopper: Table<SheetId, Grid> = Table() }
  // No sheet is lost or counted twice.
  claim @hopper.size() == @loaded
  claim every id: SheetId { @hopper.has(id) == (1 <= id <= @loaded) }

fn Machine.visit_tables(edit self, edit visitor: Visitor) { @hopper.visit(edit visitor) }

pub fn new() -> SharedState<Machine> { shared_state.new(Machine {}, Machine.visit_tables) }

// Puts a sheet at the back of the hopper.
pub fn Machine.load(edit self, take grid: Grid) -> SheetId {
  if @loaded >= max_sheets { fail Refusal.full }
  @loaded += 1
  @hopper.put(@loaded, grid)
  @loaded
}

pub fn Machine.counts(self) -> Counts { Counts { loaded: @loaded, hopper: @hopper.size() } }
