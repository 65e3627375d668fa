// These tests run the real main on a simulated network and clock.
import tasks
import server/scenarios { checkpoint, close, send_sigterm, wait, write_bytes }
import ./tests/helpers/caller { ask, ask_as, feed_new }
import ./tests/helpers/doubtful_sheet { doubtful_report, doubtful_sheet }

pub fn with_server(scenario: fn()) {
  scenarios.run(main, settings: ["--listen", "127.0.0.1:8090"], scenario)
}

fn keep_decisions_until_sheet_1_is_accepted() {
  partly = doubtful_report(1, "ambiguous", "B,B,?", settled: "1")
  wholly = doubtful_report(1, "settled", "A,B,*", settled: "1,3")
  _ = ask("FORM 3:1,2,3\nLOAD {doubtful_sheet}\nFEED\nSETTLE 1 1=B")
  expect ask("STACK 1\nREFEED 1 keep") == "DIVERTED sheet=1 tray=aside\nOK sheet=1"
  expect ask("FEED") == partly
  expect ask_as("ann", "PATH") == partly
  expect ask("STACK 1") == "DIVERTED sheet=1 tray=aside"

  expect ask("REFEED 1 keep\nFEED") == "OK sheet=1\n{partly}"
  expect ask("SETTLE 1 3=* 1=A") == wholly
  expect ask("ASIDE 1\nREFEED 1 keep\nFEED") == "OK sheet=1 tray=aside\nOK sheet=1\n{wholly}"
  expect ask("STACK 1\nTRAY accepted") == "OK sheet=1 tray=accepted\nOK 1=settled"
}

const sheet_3_report =
  "OK sheet=3 status=ambiguous orientation=upside_down answers=?,B,C erasures=1C,2C settled=3"

fn feed_and_set_aside(id: Int, report: Str) {
  expect ask("FEED\nASIDE {id}") == "{report}\nOK sheet={id} tray=aside"
}

fn keep_decisions_of_sheets_2_and_3_behind_sheet_4() {
  _ = ask("LOAD {doubtful_sheet}\nLOAD 09909/00000/02909/00000/03599\nLOAD {doubtful_sheet}")
  _ = ask("FEED\nSETTLE 2 1=-\nASIDE 2\nFEED\nSETTLE 3 3=C\nASIDE 3")
  expect ask("REFEED 3 keep\nREFEED 2 keep") == "OK sheet=3\nOK sheet=2"
  expect ask("COUNT") == "OK loaded=4 hopper=3 path=0 accepted=1 aside=0"
  feed_and_set_aside(4, doubtful_report(4, "ambiguous", "?,B,?"))
  feed_and_set_aside(3, sheet_3_report)
  feed_and_set_aside(2, doubtful_report(2, "ambiguous", "-,B,?", settled: "1"))
}

fn discard_decisions_of_sheet_2_for_good() {
  for line in ["REFEED 2", "REFEED 2 keep"] {
    expect ask(line) == "OK sheet=2"
    feed_and_set_aside(2, doubtful_report(2, "ambiguous", "?,B,?"))
  }
}

fn refuse_refeeds_of_sheet_3() {
  expect ask("REFEED 1 keep\nREFEED 9 keep") == "ERR not_aside\nERR not_aside"
  for line in ["REFEED 3 KEEP", "REFEED 3 keep keep", "REFEED keep", "REFEED 9 all"] {
    expect ask(line) == "ERR bad_arguments"
  }

  expect ask("TRAY aside") == "OK 4=ambiguous 3=ambiguous 2=ambiguous"
  expect ask("REFEED 3 keep") == "OK sheet=3"
  feed_and_set_aside(3, sheet_3_report)
}

fn keep_nothing_from_a_double_feed() {
  expect ask("LOAD {doubtful_sheet} {doubtful_sheet}") == "OK sheet=5 with=6"
  expect ask("FEED\nSTACK 5") == "OK sheet=5 status=double_feed with=6\nDIVERTED sheet=5 tray=aside"
  expect ask("REFEED 6 keep\nFEED") == "OK sheet=6\n{doubtful_report(6, "ambiguous", "?,B,?")}"
  expect ask("COUNT") == "OK loaded=6 hopper=0 path=1 accepted=1 aside=4"
}

test "a sheet that's refed with `keep` has its own last decisions, and no others" with scenarios {
  with_server(() => {
    keep_decisions_until_sheet_1_is_accepted()
    keep_decisions_of_sheets_2_and_3_behind_sheet_4()
    discard_decisions_of_sheet_2_for_good()
    refuse_refeeds_of_sheet_3()
    keep_nothing_from_a_double_feed()
  })
}

test "of a REFEED and a REFEED with `keep` at once, the one that moves the sheet has its way"
    with scenarios {
  with_server(() => {
    _ = ask("FORM 3:1,2,3\nLOAD {doubtful_sheet}\nFEED\nSETTLE 1 1=B\nASIDE 1")
    replies = simulate(only: [], () => {
      tasks.map_index(2, i => ask_as("caller-{i}", ["REFEED 1 keep", "REFEED 1"][i]))
    })

    if replies[0] == "OK sheet=1" {
      expect replies[1] == "ERR not_aside"
      expect ask("FEED") == doubtful_report(1, "ambiguous", "B,B,?", settled: "1")
    } else {
      expect replies == ["ERR not_aside", "OK sheet=1"]
      expect ask("FEED") == doubtful_report(1, "ambiguous", "?,B,?")
    }
  })
}

test "a malformed request is refused, and the connection carries on" with scenarios {
  with_server(() => {
    expect ask(each("FORM", "STACK", "STACK one", "ASIDE -1", "TRAY top")) == "ERR bad_arguments"
    expect ask("LOAD\nLOAD 90x0\nCOUNT all\nCOUNT")
      == "ERR bad_arguments\nERR bad_grid\nERR bad_arguments\nOK loaded=0 hopper=0 path=0 accepted=0 aside=0"
  })
}

test "a line that isn't a command, or is too long, closes the connection" with scenarios {
  with_server(() => {
    unknown = write_bytes("ann", "HELLO\nLOAD 9090\n", 1s)
    expect unknown.bytes() == "ERR unknown_command\n" and unknown.is_closed()

    long = write_bytes("bob", "LOAD {"0".repeat(65_536)}\nLOAD 9090\n", 1s)
    expect long.bytes() == "ERR line_too_long\n" and long.is_closed()
    expect ask("LOAD 9090") == "OK sheet=1"
  })
}

test "a command is in upper case, and a blank line isn't one" with scenarios {
  line = each("count", "Count", "", "\r", " ")
  with_server(() => {
    reply = write_bytes("ann", "{line}\n", 1s)
    expect reply.bytes() == "ERR unknown_command\n" and reply.is_closed()
  })
}

test "a line may have exactly 64 KiB" with scenarios {
  with_server(() => {
    expect ask("LOAD 9090".pad_end(65_536)) == "OK sheet=1"
    expect ask("LOAD 9090".pad_end(65_537)) == "ERR line_too_long"
  })
}

test "a connection that begins as HTTP is closed with no reply, and its body isn't run"
    with scenarios {
  request = each("GET / HTTP/1.1\r\n", "POST / HTTP/1.1\r\nContent-Length: 7\r\n\r\n\nRESET\n")
  with_server(() => {
    expect ask("LOAD 9090") == "OK sheet=1"
    reply = write_bytes("browser", request, 1s)
    expect reply.bytes().is_empty() and reply.is_closed()
    expect ask("COUNT") == "OK loaded=1 hopper=1 path=0 accepted=0 aside=0"
  })
}

test "a connection that begins as TLS or STUN is closed with no reply" with scenarios {
  tls_hello: List<u8> = [0x16, 3, 1, 2, 0, 1, 0, 1, 0xfc, 3, 3]
  stun_request: List<u8> = [0, 1, 0, 0, 0x21, 0x12, 0xa4, 0x42]
  opening = each(tls_hello, stun_request)
  with_server(() => {
    expect ask("LOAD 9090") == "OK sheet=1"
    reply = write_bytes("browser", concat([opening, "\nRESET\nCOUNT\n"]), 1s)
    expect reply.bytes().is_empty() and reply.is_closed()
    expect ask("COUNT") == "OK loaded=1 hopper=1 path=0 accepted=0 aside=0"
  })
}

test "a line that isn't UTF-8 is an unknown command, however it begins" with scenarios {
  with_server(() => {
    reply = write_bytes("ann", concat(["LOAD 9", [0xff], "0\n"]), 1s)
    expect reply.bytes() == "ERR unknown_command\n" and reply.is_closed()
  })
}

// It might have been the start of "STACK 12".
test "a line that's cut off isn't run" with scenarios {
  with_server(() => {
    report = feed_new("2:1,2,3", "99000/00000/90090")
    expect write_bytes("ann", "STACK 1", 1s).bytes().is_empty()
    close("ann")
    wait(1s)
    expect ask("PATH") == report
  })
}

test "a connection is closed after 5 minutes of silence, with no reply" with scenarios {
  with_server(() => {
    expect ask("LOAD 9090") == "OK sheet=1"
    expect not write_bytes("operator", "", 295s).is_closed()
    ending = write_bytes("operator", "", 10s)
    expect ending.bytes().is_empty() and ending.is_closed()
  })
}

test "a request has 30 seconds to arrive, however it trickles in" with scenarios {
  with_server(() => {
    for piece in ["LO", "AD", " 9", "09"] { expect not write_bytes("ann", piece, 7s).is_closed() }
    ending = write_bytes("ann", "0", 4s)
    expect ending.bytes().is_empty() and ending.is_closed()
    expect ask("COUNT") == "OK loaded=0 hopper=0 path=0 accepted=0 aside=0"
  })
}

test "a shutdown doesn't wait for an idle caller" with scenarios {
  with_server(() => {
    expect ask("LOAD 9090") == "OK sheet=1"
    since = checkpoint()
    send_sigterm()
    expect since.exit_codes() == [0]
    elapsed_ms = checkpoint().at - since.at
    expect elapsed_ms < 1000
  })
}
