// The accepted stack and the aside tray.
import shared_state { Table, Visitor }
import ./scan { Status }
import ./sheet_id { SheetId }

pub type Tray = accepted | aside

// A sheet in a tray. `arrival` is how many sheets had come to either tray before it.
pub data Stacked { status: Status, arrival: Int }

pub type Trays {
  pub readonly accepted: Table<SheetId, Stacked> = Table(),
  pub readonly aside: Table<SheetId, Stacked> = Table(),
  pub readonly arrivals: Int = 0,
}
  // The accepted stack has only sheets that were read with confidence, or were settled.
  claim every id: SheetId {
    if @accepted.get(id) is some(sheet) { sheet.status is :clear | :settled }
  }

  // The sheets in a tray came one at a time, and before any that's still to come.
  claim is_in_sequence(@accepted, @arrivals) and is_in_sequence(@aside, @arrivals)

spec fn is_in_sequence(tray: Table<SheetId, Stacked>, arrivals: Int) -> Bool {
  every id: SheetId {
    if tray.get(id) is some(sheet) {
      sheet.arrival < arrivals
        and every other: SheetId { other == id or tray.get(other)?.arrival != sheet.arrival }
    }
  }
}

pub spec fn Trays.in_tray(self, tray: Tray, id: SheetId) -> Stacked? {
  match tray {
    :accepted => @accepted.get(id)
    :aside => @aside.get(id)
  }
}

pub spec fn Trays.has(self, id: SheetId) -> Bool { @accepted.has(id) or @aside.has(id) }

pub fn Trays.new() -> Trays { Trays {} }

pub fn Trays.visit(edit self, edit visitor: Visitor) {
  @accepted.visit(edit visitor)
  @aside.visit(edit visitor)
}

// A sheet goes to the tray that was asked for, unless it has to be diverted.
pub fn tray_for(status: Status, wanted: Tray) -> Tray {
  if status is :clear | :settled { wanted } else { :aside }
}

pub fn Trays.add(edit self, tray: Tray, id: SheetId, status: Status) {
  proved require tray is :aside or status is :clear | :settled

  edit pile = if tray is :accepted { @accepted } else { @aside }
  pile.put(id, Stacked { status, arrival: @arrivals })
  @arrivals += 1
}

pub fn Trays.remove_from_aside(edit self, id: SheetId) { @aside.remove(id) }

// Lists a tray's sheets, in the order that they last arrived. All are numbered from `first_id` up
// to `end_id`.
pub fn Trays.contents(
  self,
  tray: Tray,
  first_id: SheetId,
  end_id: SheetId,
) -> List<(SheetId, Status)> {
  proved require first_id <= end_id
  proved require every id: SheetId {
    if @in_tray(tray, id) is not none { first_id <= id < end_id }
  }

  claim every (id, status) in result { @in_tray(tray, id)?.status == status }
  claim every id: SheetId {
    if @in_tray(tray, id) is some(sheet) { result.has((id, sheet.status)) }
  }

  claim every at in 1..result.size {
    @in_tray(tray, result[at - 1].0) is some(earlier)
      and @in_tray(tray, result[at].0) is some(later)
      and earlier.arrival < later.arrival
  }

  sheets = if tray is :accepted { @accepted } else { @aside }
  var ids = List<SheetId>()
  for id in first_id..end_id {
    invariant every other: SheetId { ids.has(other) == (other < id and sheets.has(other)) }
    invariant ids.all_distinct(each => each)

    if sheets.has(id) { ids.push(id) }
  }

  ids.sort_by_int(id => sheets.at(id).arrival)
  ids.map(id => (id, sheets.at(id).status))
}
