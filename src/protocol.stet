// Parses a line into a request. README.md lists the commands.
import ./answer { Answer, Decision }
import ./form { Form }
import ./grid { Grid }
import ./refusal { Refusal }
import ./sheet_id { SheetId }
import ./trays { Tray }

pub type Request =
  | set_form(Form)
  | load(Grid)
  | load_stuck(top: Grid, bottom: Grid)
  | feed
  | path
  | eject(id: SheetId, wanted: Tray, answers: List<Answer>?)
  | refeed(id: SheetId, keeps_decisions: Bool)
  | view(id: SheetId, row: Int)
  | settle(id: SheetId, decisions: List<(Int, Decision)>)
  | tray(Tray)
  | count
  | reset

pub fn parse(line: [u8]) -> Request {
  // A request comes from its own command, and from every word after it. So a sheet is moved only by
  // a line that names it, and two grids are never loaded as anything but a stuck pair.
  claim if succeeds { line.utf8() is not none }
  claim if succeeds and line.utf8() is some(whole) {
    written = whole.words().list()
    match result {
      :set_form(parsed) => written is ["FORM", ..] and form.parse(written[1..]) == parsed
      :load(sheet) => written is ["LOAD", only] and grid.parse(only) == sheet
      :load_stuck(top, bottom) => written is ["LOAD", first, second]
        and grid.parse(first) == top
        and grid.parse(second) == bottom
      :feed => written is ["FEED"]
      :path => written is ["PATH"]
      :eject(id, :accepted, none) => written is ["STACK", number] and parsed_int(number) == id
      :eject(id, :accepted, some(answers)) => written is ["STACK", number, list]
        and parsed_int(number) == id
        and parse_answers(list) == answers
      :eject(id, :aside, answers) =>
        written is ["ASIDE", number] and parsed_int(number) == id and answers is none
      :refeed(id, false) => written is ["REFEED", number] and parsed_int(number) == id
      :refeed(id, true) => written is ["REFEED", number, "keep"] and parsed_int(number) == id
      :view(id, row) => written is ["VIEW", number, row_number]
        and parsed_int(number) == id
        and parsed_int(row_number) == row + 1
      :settle(id, decisions) => written is ["SETTLE", number, _, ..]
        and parsed_int(number) == id
        and parse_decisions(written[2..]) == decisions
      :tray(tray) => written is ["TRAY", name] and Tray.from_name(name) == tray
      :count => written is ["COUNT"]
      :reset => written is ["RESET"]
    }
  }

  text = line.utf8() else fail Refusal.unknown_command
  words = text.words().list()
  match words {
    ["FORM", _, ..] => :set_form(form.parse(words[1..]) else fail Refusal.bad_form)
    ["LOAD", sheet] => :load(parse_grid(sheet))
    ["LOAD", top, bottom] => :load_stuck(parse_grid(top), parse_grid(bottom))
    ["FEED"] => :feed
    ["PATH"] => :path
    ["STACK", id] => :eject(parse_number(id), :accepted, answers: none)
    ["STACK", id, list] => :eject(parse_number(id), :accepted, parse_answers(list))
    ["ASIDE", id] => :eject(parse_number(id), :aside, answers: none)
    ["REFEED", id] => :refeed(parse_number(id), keeps_decisions: false)
    ["REFEED", id, "keep"] => :refeed(parse_number(id), keeps_decisions: true)
    ["VIEW", id, row] => :view(parse_number(id), parse_row(row))
    ["SETTLE", id, _, ..] => :settle(parse_number(id), parse_decisions(words[2..]))
    ["TRAY", name] => :tray(Tray.from_name(name) else fail Refusal.bad_arguments)
    ["COUNT"] => :count
    ["RESET"] => :reset
    [command, ..] if is_command(command) => fail Refusal.bad_arguments
    else => fail Refusal.unknown_command
  }
}

fn is_command(word: Str) -> Bool {
  word is "FORM" | "LOAD" | "FEED" | "PATH" | "STACK" | "ASIDE" | "REFEED" | "VIEW" | "SETTLE"
    | "TRAY" | "COUNT" | "RESET"
}

fn parse_number(word: Str) -> Int { word.parse_digits(10) else fail Refusal.bad_arguments }

// Callers number rows from 1. No sheet has the row that a 0 names.
fn parse_row(word: Str) -> Int { parse_number(word) - 1 }

fn parse_grid(word: Str) -> Grid { grid.parse(word) else fail Refusal.bad_grid }

// For claims: the one character that stands for an answer.
spec fn spells(item: [u8], answer: Answer) -> Bool {
  item is [byte] and match answer {
    :choice(bubble) => bubble < 26 and byte == 'A' + bubble
    :blank => byte == '-'
    :void => byte == '*'
    :ambiguous => byte == '?'
  }
}

fn parse_decisions(words: [Str]) -> List<(Int, Decision)> {
  // Each word gives one decision, and no row is named twice.
  claim if succeeds {
    result.size == words.size and result.all_distinct(each => each.0)
  }

  claim if succeeds {
    every at, (row, decision) in result {
      (number, after) = words[at].cut('=')
      parsed_int(number) == row + 1 and after is some(item) and spells(item, decision.answer())
    }
  }

  var decisions = List<(Int, Decision)>(), rows = Set<Int>()
  for word in words {
    (number, item) = word.cut('=')
    row = parse_row(number)
    if not rows.add(row) { fail Refusal.bad_arguments }
    decisions.push((row, parse_decision(item else fail Refusal.bad_arguments)))
  }

  decisions
}

fn parse_answers(word: Str) -> List<Answer> {
  // Each item gives one answer, in order.
  claim if succeeds {
    word.strip_prefix("answers=") is some(list)
      and result.size == list.parts(',').size
      and every at, answer in result { spells(list.parts(',')[at], answer) }
  }

  list = word.strip_prefix("answers=") else fail Refusal.bad_arguments
  var answers = List<Answer>()
  for item in list.split(',') {
    answers.push(if item == "?" { :ambiguous } else { parse_decision(item).answer() })
  }

  answers
}

fn parse_decision(word: Str) -> Decision {
  match word.bytes {
    ['-'] => :blank
    ['*'] => :void
    [letter] if letter is 'A'..='Z' => :choice(letter - 'A')
    else => fail Refusal.bad_arguments
  }
}
