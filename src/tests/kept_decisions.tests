// What becomes of an operator's decisions when their sheet is refed, with `keep` or without.
import random
import server/scenarios
import /src/machine { Scanner }
import /src/main { with_server }
import /src/talk { reply_to }
import ./helpers/caller { ask, ask_as, ask_at_once, check, feed_new }
import ./helpers/doubtful_sheet { doubtful_form, doubtful_report, doubtful_sheet, feed_doubtful }
import ./helpers/inked_sheet { draw_bubbles, draw_inked }
import ./helpers/paper_path_model { Layout, Step, check_against_model }
import ./helpers/printed_sheet { Few }
import ./helpers/written_decision { WrittenDecision }

// Feeds a new sheet, and settles all of its doubtful rows.
fn feed_and_settle(id: Int, form: Str, grid: Str, decisions: Str) {
  _ = feed_new(form, grid)
  expect ask("SETTLE {id} {decisions}").starts_with("OK sheet={id} status=settled ")
}

fn feed_and_set_aside(id: Int, report: Str) {
  check([("FEED", report), ("ASIDE {id}", "OK sheet={id} tray=aside")])
}

// Takes the sheet in the path round again, with `keep`, and checks what follows its `status=`.
fn refeed_under(id: Int, form: Str, reading: Str) {
  check([
    ("ASIDE {id}", "OK sheet={id} tray=aside"),
    ("FORM {form}", "OK"),
    ("REFEED {id} keep", "OK sheet={id}"),
    ("FEED", "OK sheet={id} status={reading}"),
  ])
}

// ## With `keep` and without

test "`keep` carries a sheet's latest decisions round, until it's accepted" with scenarios {
  partly = doubtful_report(1, "ambiguous", "B,B,?", settled: "1")
  wholly = doubtful_report(1, "settled", "A,B,*", settled: "1,3")
  with_server(() => {
    feed_doubtful(1)
    expect ask("SETTLE 1 1=B") == partly
    expect ask("STACK 1\nREFEED 1 keep") == "DIVERTED sheet=1 tray=aside\nOK sheet=1"
    expect ask("FEED") == partly
    expect ask_as("ann", "PATH") == partly
    expect ask("STACK 1") == "DIVERTED sheet=1 tray=aside"

    expect ask("REFEED 1 keep\nFEED") == "OK sheet=1\n{partly}"
    expect ask("SETTLE 1 3=* 1=A") == wholly
    expect ask("ASIDE 1\nREFEED 1 keep\nFEED") == "OK sheet=1 tray=aside\nOK sheet=1\n{wholly}"
    expect ask("STACK 1\nTRAY accepted") == "OK sheet=1 tray=accepted\nOK 1=settled"
    expect ask("REFEED 1 keep") == "ERR not_aside"
  })
}

test "sheets that wait together each have their own decisions, until one's are discarded for good"
    with scenarios {
  turned_sheet = "09909/00000/02909/00000/03599"
  turned_report =
    "OK sheet=2 status=ambiguous orientation=upside_down answers=?,B,C erasures=1C,2C settled=3"
  with_server(() => {
    _ = ask(
      "FORM {doubtful_form}\nLOAD {doubtful_sheet}\nLOAD {turned_sheet}\nLOAD {doubtful_sheet}"
    )
    _ = ask("FEED\nSETTLE 1 1=-\nASIDE 1\nFEED\nSETTLE 2 3=C\nASIDE 2")
    expect ask("REFEED 2 keep\nREFEED 1 keep") == "OK sheet=2\nOK sheet=1"
    expect ask("COUNT") == "OK loaded=3 hopper=3 path=0 accepted=0 aside=0"
    feed_and_set_aside(3, doubtful_report(3, "ambiguous", "?,B,?"))
    feed_and_set_aside(2, turned_report)
    feed_and_set_aside(1, doubtful_report(1, "ambiguous", "-,B,?", settled: "1"))

    for line in ["REFEED 1", "REFEED 1 keep"] {
      expect ask(line) == "OK sheet=1"
      feed_and_set_aside(1, doubtful_report(1, "ambiguous", "?,B,?"))
    }

    expect ask("TRAY aside\nREFEED 2 keep") == "OK 3=ambiguous 2=ambiguous 1=ambiguous\nOK sheet=2"
    feed_and_set_aside(2, turned_report)
  })
}

test "a plain REFEED keeps no decision, and the sheet ahead gets none of them" with scenarios {
  with_server(() => {
    feed_doubtful(1)
    expect ask("SETTLE 1 1=-") == doubtful_report(1, "ambiguous", "-,B,?", settled: "1")
    expect ask("STACK 1\nLOAD {doubtful_sheet}") == "DIVERTED sheet=1 tray=aside\nOK sheet=2"
    expect ask("REFEED 1\nREFEED 1") == "OK sheet=1\nERR not_aside"
    expect ask("COUNT") == "OK loaded=2 hopper=2 path=0 accepted=0 aside=0"
    expect ask("FEED") == doubtful_report(2, "ambiguous", "?,B,?")
    expect ask("SETTLE 2 3=C 1=-") == doubtful_report(2, "settled", "-,B,C", settled: "1,3")
    expect ask("ASIDE 2") == "OK sheet=2 tray=aside"
    expect ask("FEED") == doubtful_report(1, "ambiguous", "?,B,?")
    expect ask("ASIDE 1\nTRAY aside") == "OK sheet=1 tray=aside\nOK 2=settled 1=ambiguous"
  })
}

test "a refused REFEED leaves the sheet and its decisions in the aside tray" with scenarios {
  with_server(() => {
    feed_doubtful(1)
    _ = ask("SETTLE 1 3=C\nASIDE 1")
    expect ask("REFEED 9 keep") == "ERR not_aside"
    for line in ["REFEED 1 KEEP", "REFEED 1 keep keep", "REFEED keep", "REFEED 9 all"] {
      expect ask(line) == "ERR bad_arguments"
    }

    expect ask("TRAY aside\nREFEED 1 keep") == "OK 1=ambiguous\nOK sheet=1"
    expect ask("FEED") == doubtful_report(1, "ambiguous", "?,B,C", settled: "3")
  })
}

test "a sheet from a double feed has no decisions to keep" with scenarios {
  with_server(() => {
    feed_and_settle(1, doubtful_form, doubtful_sheet, "1=A 3=C")
    check([
      ("ASIDE 1", "OK sheet=1 tray=aside"),
      ("LOAD {doubtful_sheet} {doubtful_sheet}", "OK sheet=2 with=3"),
      ("FEED", "OK sheet=2 status=double_feed with=3"),
      ("STACK 2", "DIVERTED sheet=2 tray=aside"),
      ("REFEED 3 keep", "OK sheet=3"),
      ("FEED", doubtful_report(3, "ambiguous", "?,B,?")),
      ("COUNT", "OK loaded=3 hopper=0 path=1 accepted=0 aside=2"),
    ])
  })
}

test "no decision outlasts a reset" with scenarios {
  with_server(() => {
    feed_and_settle(1, "1:1,2", "9950", "1=B")
    expect ask("ASIDE 1\nRESET\nREFEED 1 keep") == "OK sheet=1 tray=aside\nOK\nERR not_aside"
    expect feed_new("1:1,2", "9950")
      == "OK sheet=2 status=ambiguous orientation=upright answers=? erasures=none"
  })
}

test "of a REFEED and a REFEED with `keep` at once, the one that moves the sheet has its way"
    with scenarios {
  with_server(() => {
    feed_doubtful(1)
    _ = ask("SETTLE 1 1=B\nASIDE 1")
    replies = ask_at_once(["REFEED 1 keep", "REFEED 1"])
    if replies[0] == "OK sheet=1" {
      expect replies[1] == "ERR not_aside"
      expect ask("FEED") == doubtful_report(1, "ambiguous", "B,B,?", settled: "1")
    } else {
      expect replies == ["ERR not_aside", "OK sheet=1"]
      expect ask("FEED") == doubtful_report(1, "ambiguous", "?,B,?")
    }
  })
}

test "decisions stay with their own sheets, as they do in plain lists" (
  rounds: List<(Few, Bool, Step)>,
) with Scanner = machine.new() {
  var steps: List<Step> = [:set_form(:three_rows)]
  for decision in [WrittenDecision.a, :b, :blank, :void] {
    steps.extend([:load(:ambiguous), :feed, :settle(decision), :aside])
  }

  // Two sheets wait in the hopper and two in the aside tray, and they keep going round.
  steps.extend([:refeed(0, true), :refeed(1, true)])
  for (at, keeps, step) in rounds { steps.extend([:refeed(at, keeps), :feed, step, :aside]) }
  check_against_model(steps)
}

// ## Under another form

test "after a change of form, a kept decision stands only in a row whose bubbles are the same"
    with scenarios {
  (decisions, form, status, details) = each(
    // Row 1 is now read without doubt, and then so is row 3.
    ("1=B 3=*", "1:1,3 2:1,2,3", "settled", "A,B,* erasures=1B,2C settled=3"),
    ("1=- 3=*", "3:1,3", "clear", "A,-,B erasures=1B,2B"),
    // Row 1 is still in doubt, but its B is now an erasure, or isn't there.
    ("1=B 3=C", "1:2,3 2:1,2,3", "ambiguous", "?,B,C erasures=1B,2C settled=3"),
    ("1=B 3=C", "1:2 2:1,2,3", "ambiguous", "?,B,C erasures=2C settled=3"),
    // Row 2 comes into doubt.
    ("1=A 3=C", "1:1,2,3 1:2-3 1:1,2,3", "ambiguous", "A,?,C erasures=1C settled=1,3"),
    // Row 3's B moves to another bubble that has pencil.
    ("1=A 3=B", "2:1,2,3 1:2,3", "ambiguous", "A,B,? erasures=1C,2C settled=1"),
  )
  (word, tray) = if status == "ambiguous" { ("DIVERTED", "aside") } else { ("OK", "accepted") }
  with_server(() => {
    feed_and_settle(1, doubtful_form, doubtful_sheet, decisions)
    check([
      ("ASIDE 1", "OK sheet=1 tray=aside"),
      ("REFEED 1 keep", "OK sheet=1"),
      ("FORM {form}", "OK"),
      ("FEED", "OK sheet=1 status={status} orientation=upright answers={details}"),
      ("STACK 1", "{word} sheet=1 tray={tray}"),
    ])
  })
}

test "a kept decision doesn't pass to other bubbles, or come back with its own" with scenarios {
  with_server(() => {
    undecided = "ambiguous orientation=upright answers=? erasures=none"
    feed_and_settle(1, "1:1,2,3", "9094000", "1=B")
    refeed_under(1, "1:2,3,4", undecided)
    refeed_under(1, "1:1,2,3", undecided)
    expect ask("ASIDE 1") == "OK sheet=1 tray=aside"

    feed_and_settle(2, "1:1,2", "9409900", "1=-")
    refeed_under(2, "1:1,2,3,4", undecided)
  })
}

test "a kept decision goes by its own row's bubbles, however the form is written" with scenarios {
  with_server(() => {
    feed_and_settle(1, "2:1,2,3", "99900/00000/99550", "1=B 2=*")
    wholly = "settled orientation=upright answers=B,* erasures=none settled=1,2"
    partly = "ambiguous orientation=upright answers=B,? erasures=none settled=1"
    refeed_under(1, "1:1-1,2,3 1:1,2,3", wholly)
    refeed_under(1, "1:1,2,3 1:1,2-3", partly)
    refeed_under(1, "2:1,2,3", partly)
    refeed_under(1, "2:1,2", "ambiguous orientation=upright answers=?,? erasures=none")
  })
}

test "a decision is for the bubbles that were read, though the form had changed by then"
    with scenarios {
  settled = "settled orientation=upright answers=B erasures=none settled=1"
  with_server(() => {
    _ = feed_new("1:1,2,3", "9094000")
    expect ask("FORM 1:2,3,4\nSETTLE 1 1=B") == "OK\nOK sheet=1 status={settled}"
    refeed_under(1, "1:1,2,3", settled)
  })
}

test "a decision is gone for good once its row is read without doubt" with scenarios {
  with_server(() => {
    feed_and_settle(1, "1:1,2", "9990", "1=*")
    refeed_under(1, "1:1", "clear orientation=upright answers=A erasures=none")
    refeed_under(1, "1:1,2", "ambiguous orientation=upright answers=? erasures=none")
  })
}

test "under a new form, a kept sheet reads as a copy that's given its unchanged rows' decisions" (
  seed: u64,
) with Scanner = machine.new() {
  var rng = random.new(seed)
  for round in 0..10 {
    (id, copy_id) = (2 * round + 1, 2 * round + 2)
    sheet = draw_inked(edit rng).wiped()
    grid = sheet.grid(rng.below(2) == 0)
    for line in ["FORM {sheet.form()}", "LOAD {grid}", "FEED"] { _ = reply_to(line) }
    var decisions = Map<Int, WrittenDecision>()
    for _ in 0..20 {
      (row, decision) =
        (rng.between(1, sheet.rows.size), WrittenDecision.all[rng.below(WrittenDecision.all.size)])
      if reply_to("SETTLE {id} {row}={decision.text}").starts_with("OK ") {
        decisions[row] = decision
      }
    }

    var redrawn = copy sheet
    for edit row in redrawn.rows {
      if rng.below(2) == 0 { row.bubbles = draw_bubbles(edit rng) }
    }

    for line in ["ASIDE {id}", "FORM {redrawn.form()}", "LOAD {grid}", "FEED"] {
      _ = reply_to(line)
    }

    decisions.retain((row, _) => redrawn.rows[row - 1].bubbles == sheet.rows[row - 1].bubbles)
    for row, decision in decisions {
      expect reply_to("SETTLE {copy_id} {row}={decision.text}").starts_with("OK ")
    }

    report = reply_to("PATH").replace("OK sheet={copy_id} ", "OK sheet={id} ")
    expect reply_to("ASIDE {copy_id}") == "OK sheet={copy_id} tray=aside"
    expect reply_to("REFEED {id} keep") == "OK sheet={id}"
    expect reply_to("FEED") == report
    expect reply_to("RESET") == "OK"
  }
}

// ## Through a fault

test "kept decisions outlast feeds that end in a fault, but not a plain REFEED" with scenarios {
  with_server(() => {
    feed_and_settle(1, "2:1,2", "99900/00000/95500", "1=B 2=A")
    refeed_under(1, "3:1,2", "timing_count expected=3 found=2")
    refeed_under(1, "2:3", "blank_with_ink")
    refeed_under(1, "2:1,2", "settled orientation=upright answers=B,A erasures=none settled=1,2")
    refeed_under(1, "3:1,2", "timing_count expected=3 found=2")
    check([
      ("STACK 1", "DIVERTED sheet=1 tray=aside"),
      ("REFEED 1", "OK sheet=1"),
      ("FEED", "OK sheet=1 status=timing_count expected=3 found=2"),
    ])
    refeed_under(1, "2:1,2", "ambiguous orientation=upright answers=?,? erasures=none")
  })
}

test "a feed with a fault shows no decisions, and they come back with the form" with scenarios {
  (form, fault) = each(("2:1,2,3", "timing_count expected=2 found=3"), ("3:1,2,4", "too_narrow"))
  with_server(() => {
    feed_and_settle(1, doubtful_form, doubtful_sheet, "1=A 3=C")
    check([
      ("ASIDE 1", "OK sheet=1 tray=aside"),
      ("REFEED 1 keep", "OK sheet=1"),
      ("FORM {form}", "OK"),
      ("FEED", "OK sheet=1 status={fault}"),
      ("STACK 1", "DIVERTED sheet=1 tray=aside"),
      ("FORM {doubtful_form}", "OK"),
      ("REFEED 1 keep", "OK sheet=1"),
      ("FEED", doubtful_report(1, "settled", "A,B,C", settled: "1,3")),
    ])
  })
}

test "a STACK can name kept decisions only after a feed that shows them" with scenarios {
  settled = "settled orientation=upside_down answers=*,B erasures=none settled=1"
  with_server(() => {
    _ = feed_new("2:1,2", "00909/09000/00599")
    expect ask("SETTLE 1 1=*") == "OK sheet=1 status={settled}"
    refeed_under(1, "2:1,3", "stray_ink line=1")
    expect ask("STACK 1 answers=*,B") == "ERR answers_differ"
    refeed_under(1, "2:1,2", settled)
    expect ask("STACK 1 answers=-,B") == "ERR answers_differ"
    expect ask("STACK 1 answers=*,B") == "OK sheet=1 tray=accepted"
  })
}

test "decisions outlast any run of feeds under the wrong form, as they do in plain lists" (
  rounds: List<(Layout, Bool, Step)>,
) with Scanner = machine.new() {
  var steps: List<Step> = [:set_form(:three_rows)]
  for decision in [WrittenDecision.a, :void] {
    steps.extend([:load(:ambiguous), :feed, :settle(decision), :aside])
  }

  for (layout, is_stacked, step) in rounds {
    ending = if is_stacked and layout is :two_rows { Step.stack } else { :aside }
    steps.extend([:refeed(0, true), :set_form(layout), :feed, step, ending])
  }

  check_against_model(steps)
}
