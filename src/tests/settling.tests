// VIEW and SETTLE, on the sheet in the path. desk.tests has generated runs of decisions.
import random
import server/scenarios
import /src/machine { Scanner }
import /src/main { with_server }
import /src/talk { reply_to }
import ./helpers/caller { ask, ask_as, ask_at_once, check, feed_new }
import ./helpers/doubtful_sheet { doubtful_report, feed_doubtful }
import ./helpers/inked_sheet { draw_inked }

test "an operator settles doubtful rows one by one, and may replace a decision" with scenarios {
  with_server(() => {
    feed_doubtful(1)
    expect ask("VIEW 1 1") == "OK sheet=1 row=1 A=9 B=5 C=3"
    expect ask("SETTLE 1 3=*") == doubtful_report(1, "ambiguous", "?,B,*", settled: "3")
    expect ask("SETTLE 1 1=B") == doubtful_report(1, "settled", "B,B,*", settled: "1,3")
    expect ask("SETTLE 1 1=A") == doubtful_report(1, "settled", "A,B,*", settled: "1,3")
    expect ask_as("ann", "PATH") == doubtful_report(1, "settled", "A,B,*", settled: "1,3")
    expect ask("STACK 1\nTRAY accepted") == "OK sheet=1 tray=accepted\nOK 1=settled"
    expect ask("REFEED 1\nVIEW 1 1") == "ERR not_aside\nERR path_empty"
  })
}

test "a row is shown and settled upright, by the form that its sheet was read with" with scenarios {
  with_server(() => {
    expect feed_new("2:1-2,4-5", "0540979/0000899/0000000/0880009/0990209")
      == "OK sheet=1 status=ambiguous orientation=upside_down answers=B,? erasures=1A"
    expect ask("FORM 1:1") == "OK"
    expect ask("VIEW 1 1") == "OK sheet=1 row=1 A=02/00 B=99/88"
    expect ask("VIEW 1 2") == "OK sheet=1 row=2 A=98/79 B=00/45"
    expect ask("SETTLE 1 2=B")
      == "OK sheet=1 status=settled orientation=upside_down answers=B,B erasures=1A settled=2"
  })
}

test "a sheet or row number may have leading zeros" with scenarios {
  with_server(() => {
    _ = feed_new("1:1,2", "9950")
    expect ask("VIEW 01 001") == "OK sheet=1 row=1 A=9 B=5"
    expect ask("SETTLE 01 01=B")
      == "OK sheet=1 status=settled orientation=upright answers=B erasures=none settled=1"
    expect ask("ASIDE 01") == "OK sheet=1 tray=aside"
  })
}

test "a refused SETTLE records none of its decisions" with scenarios {
  with_server(() => {
    feed_doubtful(1)
    expect ask("SETTLE 1 1=A 3=*\nSTACK 1").ends_with("\nOK sheet=1 tray=accepted")
    feed_doubtful(2)
    for line in ["SETTLE 2 1=C", "SETTLE 2 3=A", "SETTLE 2 1=D", "SETTLE 2 3=A 2=B"] {
      expect ask(line) == "ERR bad_answer"
    }

    for line in ["SETTLE 2 2=B", "SETTLE 2 1=A 4=A", "VIEW 2 0", "VIEW 2 4"] {
      expect ask(line) == "ERR bad_row"
    }

    for line in ["SETTLE 2", "SETTLE 2 1=?", "SETTLE 2 1=a", "SETTLE 2 1=A 1=A", "REFEED"] {
      expect ask(line) == "ERR bad_arguments"
    }

    expect ask("SETTLE 1 1=A\nREFEED 2") == "ERR wrong_sheet\nERR not_aside"
    expect ask("PATH") == doubtful_report(2, "ambiguous", "?,B,?")
  })
}

test "a SETTLE gets the first refusal that applies" with scenarios {
  with_server(() => {
    word = each("1", "1=", "=A", "1=AB", "1==", "1=A=", "-1=A", "x=A", "1=@", "1=[", "1=É", "09=A")
    check([
      ("SETTLE", "ERR bad_arguments"),
      ("SETTLE x 1=A", "ERR bad_arguments"),
      ("SETTLE 1 9=A {word}", "ERR bad_arguments"),
      ("SETTLE 1 0=Z", "ERR path_empty"),
      ("FORM 2:1,2", "OK"),
      ("LOAD 9990", "OK sheet=1"),
      ("FEED", "OK sheet=1 status=timing_count expected=2 found=1"),
      ("SETTLE 2 0=Z", "ERR wrong_sheet"),
      ("SETTLE 1 0=Z", "ERR unreadable"),
    ])
  })
}

test "a VIEW gets the first refusal that applies" with scenarios {
  with_server(() => {
    for line in ["VIEW", "VIEW 1", "VIEW 1 1 1", "VIEW x 1", "VIEW 1 A", "VIEW 1 -1"] {
      expect ask(line) == "ERR bad_arguments"
    }

    check([
      ("VIEW 1 0", "ERR path_empty"),
      ("FORM 2:1,2", "OK"),
      ("LOAD 9900", "OK sheet=1"),
      ("FEED", "OK sheet=1 status=timing_count expected=2 found=1"),
      ("VIEW 2 0", "ERR wrong_sheet"),
      ("VIEW 1 0", "ERR unreadable"),
    ])
  })
}

test "operators who settle at once each have their decision kept" with scenarios {
  with_server(() => {
    feed_doubtful(1)
    replies = ask_at_once(["SETTLE 1 1=A", "SETTLE 1 3=C"])
    both = doubtful_report(1, "settled", "A,B,C", settled: "1,3")
    expect replies == [doubtful_report(1, "ambiguous", "A,B,?", settled: "1"), both]
      or replies == [both, doubtful_report(1, "ambiguous", "?,B,C", settled: "3")]
    expect ask("PATH") == both
  })
}

test "a sheet that's settled and stacked at once is accepted only if the decisions came first"
    with scenarios {
  with_server(() => {
    feed_doubtful(1)
    replies = ask_at_once(["SETTLE 1 1=A 3=C", "STACK 1"])
    trays = ask("TRAY accepted\nTRAY aside")
    if replies[0] == "ERR path_empty" {
      expect replies[1] == "DIVERTED sheet=1 tray=aside" and trays == "OK\nOK 1=ambiguous"
    } else {
      expect replies[0] == doubtful_report(1, "settled", "A,B,C", settled: "1,3")
      expect replies[1] == "OK sheet=1 tray=accepted" and trays == "OK 1=settled\nOK"
    }
  })
}

test "each row of any sheet is shown as it was drawn, whichever way up it's fed" (seed: u64)
    with Scanner = machine.new() {
  var rng = random.new(seed)
  sheet = draw_inked(edit rng).wiped()
  expect reply_to("FORM {sheet.form()}") == "OK"
  expect reply_to("LOAD {sheet.grid(each(false, true))}") == "OK sheet=1"
  report = reply_to("FEED")
  for row in 0..=sheet.rows.size + 1 {
    expect reply_to("VIEW 1 {row}") == match sheet.rows.get(row - 1) {
      _ if sheet.is_blank_with_ink() => "ERR unreadable"
      none => "ERR bad_row"
      some(placed) => "OK sheet=1 row={row} {sheet.view(placed)}"
    }
  }

  expect reply_to("PATH") == report
}
