// Generated tests of whole requests and replies. What they expect is worked out from README.md's
// words, without calling the scanner's code.
import random
import ./tests/helpers/paper_path_model { Layout, Step, check_against_model }
import ./tests/helpers/written_decision { WrittenDecision }
import ./tests/helpers/inked_sheet { draw_bubbles, draw_inked }
import ./tests/helpers/printed_sheet { Few }

with Scanner = machine.new()

// Carries out a line with no server or network, which is quick enough for generated tests.
pub fn reply_to(line: Str) -> Text {
  respond(protocol.parse(line)) catch reason { "ERR {reason.name}" }
}

fn check(script: [(Str, Str)]) {
  for (request, response) in script {
    expect (request, reply_to(request)[..]) == (request, response)
  }
}

// Against "FORM 3:1,2,3", this sheet's first and last rows are ambiguous.
fn refeed_with_decisions(decisions: Str) {
  for line in ["FORM 3:1,2,3", "LOAD 99530/00000/90920/00000/90990", "FEED"] { _ = reply_to(line) }
  expect reply_to("SETTLE 1 {decisions}").starts_with("OK sheet=1 status=settled ")
  check([("ASIDE 1", "OK sheet=1 tray=aside"), ("REFEED 1 keep", "OK sheet=1")])
}

test "after a change of form, a kept decision stands only in a row whose bubbles are the same" {
  (decisions, form, status, details) = each(
    // Row 1 is now read without doubt, and then so is row 3.
    ("1=B 3=*", "1:1,3 2:1,2,3", "settled", "A,B,* erasures=1B,2C settled=3"),
    ("1=- 3=*", "3:1,3", "clear", "A,-,B erasures=1B,2B"),
    // Row 1 is still in doubt, but its B is now an erasure, or isn't there.
    ("1=B 3=C", "1:2,3 2:1,2,3", "ambiguous", "?,B,C erasures=1B,2C settled=3"),
    ("1=B 3=C", "1:2 2:1,2,3", "ambiguous", "?,B,C erasures=2C settled=3"),
    // Row 2 comes into doubt.
    ("1=A 3=C", "1:1,2,3 1:2-3 1:1,2,3", "ambiguous", "A,?,C erasures=1C settled=1,3"),
    // Row 3's B moves to another bubble that has pencil.
    ("1=A 3=B", "2:1,2,3 1:2,3", "ambiguous", "A,B,? erasures=1C,2C settled=1"),
  )
  refeed_with_decisions(decisions)
  (word, tray) = if status == "ambiguous" { ("DIVERTED", "aside") } else { ("OK", "accepted") }
  check([
    ("FORM {form}", "OK"),
    ("FEED", "OK sheet=1 status={status} orientation=upright answers={details}"),
    ("STACK 1", "{word} sheet=1 tray={tray}"),
  ])
}

// Takes the sheet in the path round again, with `keep`, and checks what follows its `status=`.
fn check_refeed(id: Int, form: Str, reading: Str) {
  check([
    ("ASIDE {id}", "OK sheet={id} tray=aside"),
    ("FORM {form}", "OK"),
    ("REFEED {id} keep", "OK sheet={id}"),
    ("FEED", "OK sheet={id} status={reading}"),
  ])
}

fn feed_and_settle(id: Int, form: Str, grid: Str, decisions: Str) {
  check([("FORM {form}", "OK"), ("LOAD {grid}", "OK sheet={id}")])
  _ = reply_to("FEED")
  expect reply_to("SETTLE {id} {decisions}").starts_with("OK sheet={id} status=settled ")
}

test "a kept decision doesn't pass to other bubbles, or come back with its own" {
  undecided = "ambiguous orientation=upright answers=? erasures=none"
  feed_and_settle(1, "1:1,2,3", "9094000", "1=B")
  check_refeed(1, "1:2,3,4", undecided)
  check_refeed(1, "1:1,2,3", undecided)
  expect reply_to("ASIDE 1") == "OK sheet=1 tray=aside"

  feed_and_settle(2, "1:1,2", "9409900", "1=-")
  check_refeed(2, "1:1,2,3,4", undecided)
}

test "a kept decision goes by its own row's bubbles, however the form is written" {
  feed_and_settle(1, "2:1,2,3", "99900/00000/99550", "1=B 2=*")
  wholly = "settled orientation=upright answers=B,* erasures=none settled=1,2"
  partly = "ambiguous orientation=upright answers=B,? erasures=none settled=1"
  check_refeed(1, "1:1-1,2,3 1:1,2,3", wholly)
  check_refeed(1, "1:1,2,3 1:1,2-3", partly)
  check_refeed(1, "2:1,2,3", partly)
  check_refeed(1, "2:1,2", "ambiguous orientation=upright answers=?,? erasures=none")
}

test "kept decisions outlast feeds that end in a fault, but not a plain REFEED" {
  feed_and_settle(1, "2:1,2", "99900/00000/95500", "1=B 2=A")
  check_refeed(1, "3:1,2", "timing_count expected=3 found=2")
  check_refeed(1, "2:3", "blank_with_ink")
  check_refeed(1, "2:1,2", "settled orientation=upright answers=B,A erasures=none settled=1,2")
  check_refeed(1, "3:1,2", "timing_count expected=3 found=2")
  check([
    ("STACK 1", "DIVERTED sheet=1 tray=aside"),
    ("REFEED 1", "OK sheet=1"),
    ("FEED", "OK sheet=1 status=timing_count expected=3 found=2"),
  ])
  check_refeed(1, "2:1,2", "ambiguous orientation=upright answers=?,? erasures=none")
}

test "a feed with a fault shows no decisions, and they come back with the form" {
  (form, fault) = each(("2:1,2,3", "timing_count expected=2 found=3"), ("3:1,2,4", "too_narrow"))
  refeed_with_decisions("1=A 3=C")
  check([
    ("FORM {form}", "OK"),
    ("FEED", "OK sheet=1 status={fault}"),
    ("STACK 1", "DIVERTED sheet=1 tray=aside"),
    ("FORM 3:1,2,3", "OK"),
    ("REFEED 1 keep", "OK sheet=1"),
    (
      "FEED",
      "OK sheet=1 status=settled orientation=upright answers=A,B,C erasures=1C,2C settled=1,3",
    ),
  ])
}

test "under a new form, a kept sheet reads as a copy that's given its unchanged rows' decisions" (
  seed: u64,
) {
  var rng = random.new(seed)
  for round in 0..10 {
    (id, copy_id) = (2 * round + 1, 2 * round + 2)
    sheet = draw_inked(edit rng).wiped()
    grid = sheet.grid(rng.below(2) == 0)
    for line in ["FORM {sheet.form()}", "LOAD {grid}", "FEED"] { _ = reply_to(line) }
    var decisions = Map<Int, WrittenDecision>()
    for _ in 0..20 {
      (row, decision) =
        (rng.between(1, sheet.rows.size), WrittenDecision.all[rng.below(WrittenDecision.all.size)])
      if reply_to("SETTLE {id} {row}={decision.text}").starts_with("OK ") {
        decisions[row] = decision
      }
    }

    var redrawn = copy sheet
    for edit row in redrawn.rows {
      if rng.below(2) == 0 { row.bubbles = draw_bubbles(edit rng) }
    }

    for line in ["ASIDE {id}", "FORM {redrawn.form()}", "LOAD {grid}", "FEED"] {
      _ = reply_to(line)
    }

    decisions.retain((row, _) => redrawn.rows[row - 1].bubbles == sheet.rows[row - 1].bubbles)
    for row, decision in decisions {
      expect reply_to("SETTLE {copy_id} {row}={decision.text}").starts_with("OK ")
    }

    report = reply_to("PATH").replace("OK sheet={copy_id} ", "OK sheet={id} ")
    check([
      ("ASIDE {copy_id}", "OK sheet={copy_id} tray=aside"),
      ("REFEED {id} keep", "OK sheet={id}"),
      ("FEED", report),
      ("RESET", "OK"),
    ])
  }
}

test "decisions stay with their own sheets, as they do in plain lists" (
  rounds: List<(Few, Bool, Step)>,
) {
  var steps: List<Step> = [:set_form(:three_rows)]
  for decision in [WrittenDecision.a, :b, :blank, :void] {
    steps.extend([:load(:ambiguous), :feed, :settle(decision), :aside])
  }

  // Two sheets wait in the hopper and two in the aside tray, and they keep going round.
  steps.extend([:refeed(0, true), :refeed(1, true)])
  for (at, keeps, step) in rounds { steps.extend([:refeed(at, keeps), :feed, step, :aside]) }
  check_against_model(steps)
}

test "decisions outlast any run of feeds under the wrong form, as they do in plain lists" (
  rounds: List<(Layout, Bool, Step)>,
) {
  var steps: List<Step> = [:set_form(:three_rows)]
  for decision in [WrittenDecision.a, :void] {
    steps.extend([:load(:ambiguous), :feed, :settle(decision), :aside])
  }

  for (layout, is_stacked, step) in rounds {
    ending = if is_stacked and layout is :two_rows { Step.stack } else { :aside }
    steps.extend([:refeed(0, true), :set_form(layout), :feed, step, ending])
  }

  check_against_model(steps)
}

test "any request gets a reply of one line" (command: Text, blocks: List<Text>, bytes: List<u8>) {
  word = each("FORM", "LOAD", "STACK", "TRAY", "REFEED", "VIEW", "SETTLE 1", "STACK 1", command)
  expect not reply_to("{word} {blocks.join(" ")}").has('\n')
  _ = protocol.parse(bytes) catch _ { return }
}
