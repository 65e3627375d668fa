// Generated tests of whole requests and replies. What they expect is worked out from README.md's
// words, without calling the scanner's code.
with Scanner = machine.new()

fn ask(line: Str) -> Text {
  respond(protocol.parse(line)) catch reason { "ERR {reason.name}" }
}

// ## Printed sheets

type Letter = a | b | c
type Faint = Int where 0 <= it <= 3
type Dark = Int where 6 <= it <= 9
type Visible = Int where 4 <= it <= 9
type Few = Int where 0 <= it <= 2

// What a candidate did in one row, over whatever they had erased.
type Filling = nothing | one(Letter, Dark) | light(Letter) | first_and_last(Dark, Visible)

data Question { erased: [Faint; 3], filling: Filling }

data Paper {
  top_margin: Few,
  bottom_margin: Few,
  right_margin: Few,
  extra_thickness: Few,
  extra_gap: Few,
  timing_ink: Dark,
  is_upside_down: Bool,
}

fn Question.darkness(self) -> [Int; 3] {
  var cells: [Int; 3] = [@erased[0], @erased[1], @erased[2]]
  match @filling {
    :nothing => {}
    :one(letter, dark) => cells[Int(letter)] = dark
    :light(letter) => cells[Int(letter)] = 5
    :first_and_last(first, last) => {
      cells[0] = first
      cells[2] = last
    }
  }

  cells
}

fn Question.answer(self) -> Text {
  match @filling {
    :nothing => "-"
    :one(letter, _) => letter.name.upper_ascii()
    :light(_) | :first_and_last(_, _) => "?"
  }
}

// The bubbles are in columns 2, 4 to 5, and 6.
fn print_sheet(paper: Paper, questions: [Question]) -> Text {
  margin = "0".repeat(1 + paper.right_margin)
  empty = "0000000{margin}"
  var lines = List.filled(paper.top_margin, empty)
  for at, question in questions {
    [a, b, c] = question.darkness()
    if at > 0 { lines.grow_by(1 + paper.extra_gap, empty) }
    lines.grow_by(1 + paper.extra_thickness, "{paper.timing_ink}0{a}0{b}{b}{c}{margin}")
  }

  lines.grow_by(paper.bottom_margin, empty)
  text = lines.join("/")
  if paper.is_upside_down { text.bytes.reversed().utf8_lossy() } else { text }
}

test "any printed sheet reads back as it was filled in" (
  paper: Paper,
  first: Question,
  rest: List<Question>,
) {
  var questions: List<Question> = [first]
  questions.extend(rest.first_items(40))  // No more are sure to fit on a sheet.
  answers = questions.map(question => question.answer())
  var erasures = List<Text>()
  for row, question in questions {
    for at, darkness in question.darkness() {
      if darkness is 2 | 3 { erasures.push("{row + 1}{"ABC"[at..at + 1]}") }
    }
  }

  expect ask("FORM {questions.size}:2,4-5,6") == "OK"
  expect ask("LOAD {print_sheet(paper, questions)}") == "OK sheet=1"
  expect ask("FEED").words().list() == [
    "OK",
    "sheet=1",
    "status={if answers.has("?") { "ambiguous" } else { "clear" }}",
    "orientation={if paper.is_upside_down { "upside_down" } else { "upright" }}",
    "answers={answers.join(",")}",
    "erasures={if erasures.is_empty() { "none" } else { erasures.join(",") }}",
  ]
}

test "every row and letter of the largest form is reported in its own place" {
  alphabet = "ABCDEFGHIJKLMNOPQRSTUVWXYZ"
  doubtful_row = each(none, some(0), some(64), some(127))
  var lines = List<Text>(), answers = List<Text>(), erasures = List<Text>()
  for row in 0..128 {
    (marked, erased) = (row % 26, (row + 1 + row / 26) % 26)
    var cells = List.filled(26, 0)
    cells[marked] = if doubtful_row == row { 5 } else { 9 }
    cells[erased] = 3
    lines.push("9{cells.map(cell => "{cell}").join("")}0")
    lines.push("0".repeat(28))
    answers.push(if doubtful_row == row { "?" } else { alphabet[marked..marked + 1] })
    erasures.push("{row + 1}{alphabet[erased..erased + 1]}")
  }

  (status, outcome) = if doubtful_row is none {
    ("clear", "OK sheet=1 tray=accepted")
  } else {
    ("ambiguous", "DIVERTED sheet=1 tray=aside")
  }

  expect ask("FORM 128:{List.filled_by(26, at => "{at + 1}").join(",")}") == "OK"
  expect ask("LOAD {lines.join("/")}") == "OK sheet=1"
  expect ask("FEED")
    == "OK sheet=1 status={status} orientation=upright"
      + " answers={answers.join(",")} erasures={erasures.join(",")}"
  expect ask("STACK 1") == outcome
}

// ## The paper path

table Layout | blocks: Str {
  three_rows | "3:1,2"
  two_rows   | "2:1,2"
}

// What's loaded. Each is named for its status against the form of three rows.
table Batch     | grids: Str                           | sheets: Size {
  clear         | "9900/0000/9090/0000/9000"           | 1
  ambiguous     | "9990/0000/9090/0000/9000"           | 1
  timing_count  | "9900/0000/9090/0000/0000"           | 1
  uneven_timing | "9900/0000/9090/0000/0000/0000/9000" | 1
  double_feed   | "9900/0000/9090/0000/9000 9900/0000/9090/0000/9000" | 2
}

// Only the sheet that lacks a timing mark fits the form of two rows.
table status_against(layout: Layout, batch: Batch) -> Str {
  :three_rows | _             => batch.name
  :two_rows   | :double_feed  => "double_feed"
  :two_rows   | :timing_count => "clear"
  :two_rows   | _             => "timing_count"
}

type Step =
  | load(Batch)
  | feed
  | stack
  | aside
  | stack_another
  | set_form(Layout)
  | reset(next_form: Layout?)

data Loaded { id: Int, batch: Batch }
data Fed { id: Int, sheets: Size, status: Text, report: Text }

type Model {
  next_id: Int = 1,
  loaded: Int = 0,
  form: Layout? = none,
  hopper: List<Loaded> = [],
  path: Fed? = none,
  accepted: List<Text> = [],
  aside: List<Text> = [],
}

fn Model.take_step(edit self, step: Step) {
  match step {
    :load(batch) => {
      expect ask("LOAD {batch.grids}").words().get(1) == "sheet={@next_id}"
      @hopper.push(Loaded { id: @next_id, batch })
      @next_id += batch.sheets
      @loaded += batch.sheets
    }
    :feed => @feed()
    :stack => @eject("STACK")
    :aside => @eject("ASIDE")
    :stack_another => expect ask("STACK {(@path?.id else 0) + 1}").starts_with("ERR ")
    :set_form(layout) => @set_form(layout)
    :reset(next_form) => {
      expect ask("RESET") == "OK"
      self = Model { next_id: @next_id }
      if next_form is some(layout) { @set_form(layout) }
    }
  }
}

fn Model.set_form(edit self, layout: Layout) {
  expect ask("FORM {layout.blocks}") == "OK"
  @form = layout
}

fn Model.feed(edit self) {
  report = ask("FEED")
  match @form {
    _ if @path is not none => expect report == "ERR path_occupied"
    none => expect report == "ERR no_form"
    _ if @hopper.is_empty() => expect report == "ERR hopper_empty"
    some(layout) => {
      Loaded { id, batch } = @hopper.remove(0)
      status = status_against(layout, batch)
      expect report.starts_with("OK sheet={id} status={status}")
      @path = Fed { id, sheets: batch.sheets, status, report }
    }
  }
}

fn Model.eject(edit self, command: Str) {
  Fed { id, sheets, status, .. } = @path.take() else {
    expect ask("{command} 1") == "ERR path_empty"
    return
  }

  entries = List.filled_by(sheets, at => "{id + at}={status}")
  response = ask("{command} {id}")
  if command == "STACK" and status == "clear" {
    expect response == "OK sheet={id} tray=accepted"
    @accepted.append(entries)
  } else {
    expect response == "{if command == "STACK" { "DIVERTED" } else { "OK" }} sheet={id} tray=aside"
    @aside.append(entries)
  }
}

test "the machine agrees with plain lists of sheets" (steps: List<Step>) {
  var model = Model {}
  if each(true, false) { model.set_form(:three_rows) }
  for step in steps {
    model.take_step(step)
    expect ask("PATH") == (model.path?.report else "ERR path_empty")
    expect ask("TRAY accepted") == "OK {model.accepted.join(" ")}".trim()
    expect ask("TRAY aside") == "OK {model.aside.join(" ")}".trim()
    expect ask("COUNT").words().list() == [
      "OK",
      "loaded={model.loaded}",
      "hopper={model.hopper.sum(each => each.batch.sheets)}",
      "path={model.path?.sheets else 0}",
      "accepted={model.accepted.size}",
      "aside={model.aside.size}",
    ]
  }
}

test "any request gets a reply of one line" (command: Text, blocks: List<Text>, bytes: List<u8>) {
  word = each("FORM", "LOAD", "STACK", "TRAY", command)
  expect not ask("{word} {blocks.join(" ")}").has('\n')
  _ = protocol.parse(bytes) catch _ { return }
}
