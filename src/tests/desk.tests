// Generated runs of SETTLE, REFEED and STACK on one sheet of three rows, against a plain model of
// an operator's desk. The model is worked out from README.md's words, without the scanner's code.
import /src/machine { Scanner }
import /src/talk { reply_to }
import ./helpers/printed_sheet { Faint, Paper, Question, is_only_erased, print_sheet }
import ./helpers/written_decision { WrittenDecision }

with Scanner = machine.new()

// A sheet that has only erasures gets a fault, and so has a test of its own at the end.
type Readable = [Question; 3] where not is_only_erased(it)
type Erasures = [[Faint; 3]; 3] where it.any(row => row.any(cell => cell >= 2))

// One word of a SETTLE. Rows 0 and 4, and bubble D, aren't on the sheet.
type RowNumber = Int where 0 <= it <= 4
type Word = (RowNumber, WrittenDecision)

type Step = settle(Word) | settle_two(Word, Word) | settle_the_rest | refeed(keeps: Bool)

type Desk { questions: Readable, first_report: Text, decided: [WrittenDecision?; 3] = [none; 3] }

fn Desk.refusal(self, words: [Word]) -> Str? {
  if Set.of(words.map(((row, _)) => row)).size < words.size { return "bad_arguments" }
  for (row, decision) in words {
    if row is 0 | 4 or @questions[row - 1].answer() != "?" { return "bad_row" }
    if decision is :d { return "bad_answer" }
    if decision is :a | :b | :c and @questions[row - 1].darkness()[Int(decision)] <= 3 {
      return "bad_answer"
    }
  }

  none
}

fn Desk.answers(self) -> List<Text> {
  List.filled_by(3, at => @decided[at]?.text else @questions[at].answer())
}

fn Desk.settled(self) -> List<Text> {
  [1, 2, 3].filter(row => @decided[row - 1] is not none).map(row => "{row}")
}

fn Desk.status(self) -> Str {
  if @answers().has("?") { return "ambiguous" }
  if @settled().is_empty() { "clear" } else { "settled" }
}

fn Desk.report(self) -> Text {
  [_, _, _, orientation, _, erasures] = @first_report.words().list() else panic("it has rows")
  settled = if @settled().is_empty() { "" } else { " settled={@settled().join(",")}" }
  "OK sheet=1 status={@status()} {orientation} answers={@answers().join(",")} {erasures}{settled}"
}

fn Desk.settle(edit self, words: [Word]) {
  response = send_settle(words)
  if @refusal(words) is some(reason) {
    expect response == "ERR {reason}"
  } else {
    for (row, decision) in words { @decided[row - 1] = decision }
    expect response == @report()
  }
}

fn Desk.take_step(edit self, step: Step) {
  match step {
    :settle(only) => @settle([only])
    :settle_two(first, second) => @settle([first, second])
    :settle_the_rest => for row in reverse 1..4 {
      for decision in WrittenDecision.all {
        if @answers()[row - 1] == "?" { @settle([(row, decision)]) }
      }
    }
    :refeed(true) => expect send_round_again(@status(), keeps: true) == @report()
    :refeed(false) => {
      expect send_round_again(@status(), keeps: false) == @first_report
      @decided = [none; 3]
    }
  }
}

fn feed_printed(paper: Paper, questions: [Question]) -> Text {
  expect reply_to("FORM 3:2,4-5,6") == "OK"
  expect reply_to("LOAD {print_sheet(paper, questions)}") == "OK sheet=1"
  reply_to("FEED")
}

fn send_settle(words: [Word]) -> Text {
  reply_to("SETTLE 1 {words.map(((row, decision)) => "{row}={decision.text}").join(" ")}")
}

// Sets the sheet aside, where it's listed with this status, and returns the reply to its next FEED.
fn send_round_again(status: Str, keeps: Bool) -> Text {
  expect reply_to("ASIDE 1") == "OK sheet=1 tray=aside"
  expect reply_to("TRAY aside") == "OK 1={status}"
  expect reply_to(if keeps { "REFEED 1 keep" } else { "REFEED 1" }) == "OK sheet=1"
  reply_to("FEED")
}

// Tries a STACK with every list that's one item away from these answers.
fn expect_near_misses_refused(answers: List<Text>) {
  var others: List<List<Text>> = [answers[1..], answers[..2]]
  for item in WrittenDecision.all.map(decision => decision.text) + ["?"] {
    others.push(answers + [item])
    for at in 0..3 {
      var changed = copy answers
      changed[at] = item
      if changed != answers { others.push(changed) }
    }
  }

  for other in others {
    expect reply_to("STACK 1 answers={other.join(",")}") == "ERR answers_differ"
  }
}

test "any decisions are recorded or refused as they are at a plain desk" (
  paper: Paper,
  questions: Readable,
  steps: List<Step>,
) {
  var desk = Desk { questions, first_report: feed_printed(paper, questions) }
  for step in steps {
    desk.take_step(step)
    expect_near_misses_refused(desk.answers())
    expect reply_to("PATH") == desk.report()
  }

  is_sure = desk.status() is "clear" | "settled"
  (outcome, tray) = if is_sure { ("OK", "accepted") } else { ("DIVERTED", "aside") }
  named = if each(false, true) { " answers={desk.answers().join(",")}" } else { "" }
  expect reply_to("STACK 1{named}") == "{outcome} sheet=1 tray={tray}"
  expect reply_to("TRAY {tray}") == "OK 1={desk.status()}"
}

test "a sheet that has only erasures takes no decision and has no answers, however it's refed" (
  paper: Paper,
  erasures: Erasures,
  passes: List<(Word, Word, Bool)>,
) {
  report = "OK sheet=1 status=blank_with_ink"
  questions = erasures.map(erased => Question { erased, filling: :nothing })
  expect feed_printed(paper, questions) == report
  for (first, second, keeps) in passes {
    expect send_settle([first]) == "ERR unreadable"
    expect send_settle([first, second])
      == if first.0 == second.0 { "ERR bad_arguments" } else { "ERR unreadable" }
    expect reply_to("STACK 1 answers=-,-,-") == "ERR answers_differ"
    expect_near_misses_refused(["-", "-", "-"])
    expect reply_to("PATH") == report
    expect send_round_again("blank_with_ink", keeps) == report
  }

  expect reply_to("STACK 1") == "DIVERTED sheet=1 tray=aside"
  expect reply_to("TRAY aside") == "OK 1=blank_with_ink"
}
