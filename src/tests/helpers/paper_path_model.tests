// The hopper, the path and the trays as plain lists, for generated tests. The model is worked out
// from README.md's words, without calling the scanner's code.
import /src/talk { reply_to }
import ./printed_sheet { Few }
import ./written_decision { WrittenDecision }

pub table Layout | blocks: Str {
  three_rows     | "3:1,2"
  two_rows       | "2:1,2"
}

// What's loaded. Each is named for its status against the form of three rows.
pub table Batch | grids: Str                           | sheets: Size {
  clear         | "9900/0000/9090/0000/9000"           | 1
  ambiguous     | "9990/0000/9090/0000/9000"           | 1
  timing_count  | "9900/0000/9090/0000/0000"           | 1
  uneven_timing | "9900/0000/9090/0000/0000/0000/9000" | 1
  double_feed   | "9900/0000/9090/0000/9000 9900/0000/9090/0000/9000" | 2
}

// Only the sheet that lacks a timing mark fits the form of two rows.
table status_against(layout: Layout, batch: Batch) -> Str {
  :three_rows | _             => batch.name
  :two_rows   | :double_feed  => "double_feed"
  :two_rows   | :timing_count => "clear"
  :two_rows   | _             => "timing_count"
}

pub type Step =
  | load(Batch)
  | feed
  | stack
  | aside
  | stack_another
  | settle(WrittenDecision)       // Row 1 of the sheet in the path.
  | refeed(at: Few, keeps: Bool)  // Counts from the top of the aside tray's list.
  | refeed_all_others
  | set_form(Layout)
  | reset(next_form: Layout?)

data Loaded { id: Int, batch: Batch, decided: WrittenDecision? = none }
data Fed { id: Int, batch: Batch, status: Text, report: Text, decided: WrittenDecision? = none }
data Listed { id: Int, batch: Batch, status: Text, decided: WrittenDecision? }

// An ambiguous sheet, once its first row has been decided.
fn settled_sheet(id: Int, decision: WrittenDecision) -> Fed {
  report = "OK sheet={id} status=settled orientation=upright answers={decision.text},B,-"
    + " erasures=none settled=1"
  Fed { id, batch: :ambiguous, status: "settled", report, decided: decision }
}

type Model {
  next_id: Int = 1,
  loaded: Int = 0,
  form: Layout? = none,
  hopper: List<Loaded> = [],
  path: Fed? = none,
  accepted: List<Listed> = [],
  aside: List<Listed> = [],
}

fn Model.take_step(edit self, step: Step) {
  match step {
    :load(batch) => {
      expect reply_to("LOAD {batch.grids}").words().get(1) == "sheet={@next_id}"
      @hopper.push(Loaded { id: @next_id, batch })
      @next_id += batch.sheets
      @loaded += batch.sheets
    }
    :feed => @feed()
    :stack => @eject("STACK")
    :aside => @eject("ASIDE")
    :stack_another => expect reply_to("STACK {(@path?.id else 0) + 1}").starts_with("ERR ")
    :settle(decision) => @settle(decision)
    :refeed(at, keeps) => if at < @aside.size {
      Listed { id, batch, decided, .. } = @aside.remove(at)
      expect reply_to("REFEED {id}{if keeps { " keep" } else { "" }}") == "OK sheet={id}"
      @hopper.push(Loaded { id, batch, decided: if keeps { decided } else { none } })
    }
    :refeed_all_others => for id in 0..=@next_id {
      if @aside.all(sheet => sheet.id != id) {
        expect reply_to("REFEED {id}") == "ERR not_aside"
        expect reply_to("REFEED {id} keep") == "ERR not_aside"
      }
    }
    :set_form(layout) => @set_form(layout)
    :reset(next_form) => {
      expect reply_to("RESET") == "OK"
      self = Model { next_id: @next_id }
      if next_form is some(layout) { @set_form(layout) }
    }
  }
}

fn Model.set_form(edit self, layout: Layout) {
  expect reply_to("FORM {layout.blocks}") == "OK"
  @form = layout
}

fn Model.feed(edit self) {
  report = reply_to("FEED")
  match @form {
    _ if @path is not none => expect report == "ERR path_occupied"
    none => expect report == "ERR no_form"
    _ if @hopper.is_empty() => expect report == "ERR hopper_empty"
    some(layout) => {
      Loaded { id, batch, decided } = @hopper.remove(0)
      status = status_against(layout, batch)
      if status == "ambiguous" and decided is some(decision) {
        @path = settled_sheet(id, decision)
        expect report == @path?.report
      } else {
        expect report.starts_with("OK sheet={id} status={status}")
        expect not report.contains("settled")
        @path = Fed { id, batch, status, report, decided }
      }
    }
  }
}

fn Model.settle(edit self, decision: WrittenDecision) {
  id = @path?.id else 1
  response = reply_to("SETTLE {id} 1={decision.text}")
  if @path is some(fed) and fed.status is "ambiguous" | "settled" and decision is not :c | :d {
    @path = settled_sheet(id, decision)
    expect response == @path?.report
  } else {
    expect response.starts_with("ERR ")
  }
}

fn Model.eject(edit self, command: Str) {
  Fed { id, batch, status, decided, .. } = @path.take() else {
    expect reply_to("{command} 1") == "ERR path_empty"
    return
  }

  // A pair comes apart, and each of its sheets has the grid of a clear one.
  alone = if batch is :double_feed { Batch.clear } else { batch }
  entries =
    List.filled_by(batch.sheets, at => Listed { id: id + at, batch: alone, status, decided })
  response = reply_to("{command} {id}")
  if command == "STACK" and status is "clear" | "settled" {
    expect response == "OK sheet={id} tray=accepted"
    @accepted.append(entries)
  } else {
    expect response == "{if command == "STACK" { "DIVERTED" } else { "OK" }} sheet={id} tray=aside"
    @aside.append(entries)
  }
}

fn listing(tray: [Listed]) -> Text {
  "OK{tray.map(sheet => " {sheet.id}={sheet.status}").join("")}"
}

// Takes each step on a new machine and in the model, and compares all that a caller can see.
pub fn check_against_model(steps: [Step]) {
  var model = Model {}
  for step in steps {
    model.take_step(step)
    expect reply_to("PATH") == (model.path?.report else "ERR path_empty")
    expect reply_to("TRAY accepted") == listing(model.accepted)
    expect reply_to("TRAY aside") == listing(model.aside)
    expect reply_to("COUNT").words().list() == [
      "OK",
      "loaded={model.loaded}",
      "hopper={model.hopper.sum(each => each.batch.sheets)}",
      "path={model.path?.batch.sheets else 0}",
      "accepted={model.accepted.size}",
      "aside={model.aside.size}",
    ]
  }
}
