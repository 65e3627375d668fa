// The queue of sheets that are waiting to be fed.
import shared_state { Table, Visitor }
import ./sheet_id { SheetId }

// A place in the queue. Each sheet that joins it takes the next turn.
pub type Turn = Int

pub type Hopper {
  sheets: Table<Turn, SheetId> = Table(),
  pub readonly front: Turn = 0,
  pub readonly back: Turn = 0,  // Just past the last sheet.
}
  // Each turn from the front to the back has a different sheet, and no other turn has one.
  claim @sheets.size() == @back - @front
  claim every turn: Turn { @sheets.has(turn) == (@front <= turn < @back) }
  claim every turn in @front..@back {
    every later in turn + 1..@back { @sheets.get(turn) != @sheets.get(later) }
  }

pub spec fn Hopper.has(self, id: SheetId) -> Bool {
  any turn in @front..@back { @get(turn) == id }
}

pub fn Hopper.new() -> Hopper { Hopper {} }

pub fn Hopper.visit(edit self, edit visitor: Visitor) { @sheets.visit(edit visitor) }

pub fn Hopper.size(self) -> Int { @sheets.size() }

pub fn Hopper.get(self, turn: Turn) -> SheetId? { @sheets.get(turn) }

pub fn Hopper.push(edit self, id: SheetId) {
  proved require not @has(id)
  claim @front == old @front and @back == old @back + 1 and @get(old @back) == id
  claim every turn in @front..old @back { @get(turn) == (old self).get(turn) }
  claim every other: SheetId { @has(other) == (other == id or (old self).has(other)) }

  @sheets.put(@back, id)
  @back += 1
}

pub fn Hopper.remove_front(edit self) {
  proved require @front < @back
  claim @front == old @front + 1 and @back == old @back
  claim every turn in @front..@back { @get(turn) == (old self).get(turn) }
  claim every id: SheetId {
    @has(id) == ((old self).has(id) and (old self).get(old @front) != id)
  }

  @sheets.remove(@front)
  @front += 1
}
