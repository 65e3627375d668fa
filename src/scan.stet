// One feed of a sheet: what the machine read, and what an operator can see of it.
import ./bubbles { Bubble }
import ./form { Form }
import ./grid { Grid, Span }
import ./machine { SheetId }
import ./reader { Reading }
import ./refusal { Refusal }

// A sheet that has been fed, any that it dragged along, and what was read.
pub type Scan {
  pub readonly id: SheetId,
  pub readonly dragged: SheetId?,
  pub readonly form: Frozen<Form>,  // The one that was in force at the feed.
  pub readonly sheet: Frozen<Grid>,
  pub readonly reading: Reading,
}
  claim if @dragged is none {
    @reading == reader.read_sheet(@form.value, @sheet.value)
  } else {
    @reading is :unreadable(:double_feed)
  }

// The cells of one row's bubbles, and the columns that each covers.
pub data View { bubbles: List<Bubble>, columns: List<Span> }

pub fn Scan.new(
  id: SheetId,
  dragged: SheetId?,
  take form: Frozen<Form>,
  take sheet: Frozen<Grid>,
) -> Scan {
  reading: Reading = match dragged {
    none => reader.read_sheet(form.value, sheet.value)
    some(_) => :unreadable(:double_feed)
  }

  Scan { id, dragged, form, sheet, reading }
}

// Rows count from 1, as they do for callers.
pub fn Scan.view(self, row: Int) -> View {
  claim match @reading {
    :unreadable(_) => fails Refusal.unreadable
    :rows(_, rows) => if 1 <= row <= rows.size { succeeds } else { fails Refusal.bad_row }
  }

  claim if succeeds {
    result.bubbles == reader.judged_cells(@form.value, @sheet.value)[row - 1]
      and result.columns == @form.rows[row - 1]
  }

  :rows(_, rows) = @reading else fail Refusal.unreadable
  if not (1 <= row <= rows.size) { fail Refusal.bad_row }
  cells = reader.judged_cells(@form.value, @sheet.value)
  View { bubbles: cells[row - 1], columns: @form.rows[row - 1] }
}
