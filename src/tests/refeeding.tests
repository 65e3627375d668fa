// How REFEED takes a sheet round again. kept_decisions.tests has what becomes of its decisions.
import server/scenarios
import /src/machine { Scanner }
import /src/main { with_server }
import /src/talk { reply_to }
import ./helpers/caller { ask, ask_as, ask_at_once, check, feed_new }

test "a refed sheet joins the back of the hopper, and the trays list it where it last arrived"
    with scenarios {
  with_server(() => {
    report = feed_new("2:1,2,3", "09009/00000/00999")
    expect report == "OK sheet=1 status=ambiguous orientation=upside_down answers=?,C erasures=none"
    expect ask("REFEED 1\nSTACK 1") == "ERR not_aside\nDIVERTED sheet=1 tray=aside"
    expect ask("LOAD 99000/00000/90090") == "OK sheet=2"
    expect ask_as("ann", "REFEED 1\nREFEED 1") == "OK sheet=1\nERR not_aside"
    expect ask("COUNT") == "OK loaded=2 hopper=2 path=0 accepted=0 aside=0"
    expect ask("FEED\nASIDE 2").ends_with("OK sheet=2 tray=aside")
    expect ask("FEED\nASIDE 1") == "{report}\nOK sheet=1 tray=aside"
    expect ask("TRAY aside") == "OK 2=clear 1=ambiguous"
  })
}

test "a refed sheet is read afresh, against the form that's then in force" with scenarios {
  with_server(() => check([
    ("FORM 1:1,2", "OK"),
    ("LOAD 9900/0000/9090", "OK sheet=1"),
    ("FEED", "OK sheet=1 status=timing_count expected=1 found=2"),
    ("SETTLE 1 1=A", "ERR unreadable"),
    ("STACK 1", "DIVERTED sheet=1 tray=aside"),
    ("REFEED 1", "OK sheet=1"),
    ("FEED", "OK sheet=1 status=timing_count expected=1 found=2"),
    ("STACK 1", "DIVERTED sheet=1 tray=aside"),
    ("REFEED 1", "OK sheet=1"),
    ("FORM 2:1,2", "OK"),
    ("FEED", "OK sheet=1 status=clear orientation=upright answers=A,B erasures=none"),
    ("SETTLE 1 1=A", "ERR bad_row"),
    ("STACK 1", "OK sheet=1 tray=accepted"),
  ]))
}

test "a sheet that's blank with ink is accepted under a form that finds its marks" with scenarios {
  with_server(() => {
    expect feed_new("2:2,4", "9009000/0000000/9000090") == "OK sheet=1 status=blank_with_ink"
    check([
      ("ASIDE 1", "OK sheet=1 tray=aside"),
      ("FORM 2:3,5", "OK"),
      ("REFEED 1 keep", "OK sheet=1"),
      ("FEED", "OK sheet=1 status=clear orientation=upright answers=A,B erasures=none"),
      ("STACK 1 answers=A,B", "OK sheet=1 tray=accepted"),
      ("TRAY accepted", "OK 1=clear"),
      ("TRAY aside", "OK"),
    ])
  })
}

test "a pair comes apart in the aside tray, and each sheet is then read from its own grid"
    with scenarios {
  with_server(() => check([
    ("FORM 1:1,2", "OK"),
    ("LOAD 9900 0909", "OK sheet=1 with=2"),
    ("FEED", "OK sheet=1 status=double_feed with=2"),
    ("VIEW 1 1", "ERR unreadable"),
    ("SETTLE 1 1=A", "ERR unreadable"),
    ("SETTLE 2 1=A", "ERR wrong_sheet"),
    ("VIEW 2 1", "ERR wrong_sheet"),
    ("STACK 1", "DIVERTED sheet=1 tray=aside"),
    ("REFEED 2", "OK sheet=2"),
    ("TRAY aside", "OK 1=double_feed"),
    ("FEED", "OK sheet=2 status=clear orientation=upside_down answers=B erasures=none"),
    ("STACK 2", "OK sheet=2 tray=accepted"),
    ("REFEED 1", "OK sheet=1"),
    ("FEED", "OK sheet=1 status=clear orientation=upright answers=A erasures=none"),
    ("STACK 1", "OK sheet=1 tray=accepted"),
    ("TRAY accepted", "OK 2=clear 1=clear"),
    ("COUNT", "OK loaded=2 hopper=0 path=0 accepted=2 aside=0"),
  ]))
}

test "of callers that refeed a sheet at once, only one moves it" with scenarios {
  with_server(() => {
    _ = ask("FORM 1:1\nLOAD 990\nFEED\nASIDE 1")
    replies = ask_at_once(["REFEED 1"; 3])
    expect replies.sorted() == ["ERR not_aside", "ERR not_aside", "OK sheet=1"]
    expect ask("COUNT") == "OK loaded=1 hopper=1 path=0 accepted=0 aside=0"
  })
}

test "a malformed REFEED is refused" with scenarios {
  line = each("REFEED", "REFEED 1 1", "REFEED one", "REFEED +1", "REFEED 9223372036854775808")
  with_server(() => {
    expect ask("{line}\nREFEED 0") == "ERR bad_arguments\nERR not_aside"
  })
}

test "a sheet from before a reset can't be refed" with scenarios {
  with_server(() => {
    _ = ask("FORM 1:1\nLOAD 990\nLOAD 990\nFEED\nASIDE 1")
    expect ask("RESET\nREFEED 1\nREFEED 2") == "OK\nERR not_aside\nERR not_aside"
  })
}

test "a refeed isn't a load, so a full machine doesn't refuse it" with Scanner = machine.new() {
  doubtful = "status=ambiguous orientation=upright answers=? erasures=none"
  expect reply_to("FORM 1:1,2") == "OK"
  for id in 1..=20_000 { expect reply_to("LOAD 9990") == "OK sheet={id}" }
  expect reply_to("LOAD 9990") == "ERR full"
  expect reply_to("FEED") == "OK sheet=1 {doubtful}"
  expect reply_to("STACK 1") == "DIVERTED sheet=1 tray=aside"
  expect reply_to("REFEED 1") == "OK sheet=1"
  expect reply_to("COUNT") == "OK loaded=20000 hopper=20000 path=0 accepted=0 aside=0"
  expect reply_to("FEED") == "OK sheet=2 {doubtful}"
}
