// What becomes of an operator's decisions when their sheet is refed, with `keep` or without.
import server/scenarios
import /src/main { with_server }
import ./helpers/caller { ask }
import ./helpers/doubtful_sheet { doubtful_report, doubtful_sheet, feed_doubtful }

test "a plain REFEED keeps no decision, and the sheet ahead gets none of them" with scenarios {
  with_server(() => {
    feed_doubtful(1)
    expect ask("SETTLE 1 1=-") == doubtful_report(1, "ambiguous", "-,B,?", settled: "1")
    expect ask("STACK 1\nLOAD {doubtful_sheet}") == "DIVERTED sheet=1 tray=aside\nOK sheet=2"
    expect ask("REFEED 1\nREFEED 1") == "OK sheet=1\nERR not_aside"
    expect ask("COUNT") == "OK loaded=2 hopper=2 path=0 accepted=0 aside=0"
    expect ask("FEED") == doubtful_report(2, "ambiguous", "?,B,?")
    expect ask("SETTLE 2 3=C 1=-") == doubtful_report(2, "settled", "-,B,C", settled: "1,3")
    expect ask("ASIDE 2") == "OK sheet=2 tray=aside"
    expect ask("FEED") == doubtful_report(1, "ambiguous", "?,B,?")
    expect ask("ASIDE 1\nTRAY aside") == "OK sheet=1 tray=aside\nOK 2=settled 1=ambiguous"
  })
}
