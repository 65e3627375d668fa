// How sheets and stuck pairs move from the hopper to the trays, by LOAD, FEED, STACK, ASIDE and
// RESET.
import tasks
import server/scenarios { close, wait }
import /src/machine { Scanner }
import /src/main { with_server }
import ./helpers/caller { ask, ask_as, ask_at_once, feed_new }
import ./helpers/paper_path_model { Batch, Step, check_against_model }

test "callers share one hopper" with scenarios {
  with_server(() => {
    expect ask_as("ann", "LOAD 9090") == "OK sheet=1"
    expect ask_as("bob", "LOAD 9000/0000\r") == "OK sheet=2"
    expect ask("COUNT") == "OK loaded=2 hopper=2 path=0 accepted=0 aside=0"
  })
}

test "callers that load at once each get a different sheet number" with scenarios {
  with_server(() => {
    replies = ask_at_once(["LOAD 9090"; 3])
    expect replies.sorted() == ["OK sheet=1", "OK sheet=2", "OK sheet=3"]
  })
}

test "a feed needs a form, a sheet and an empty path" with scenarios {
  with_server(() => {
    expect ask("FEED") == "ERR no_form"
    expect ask("FORM 1:1,1") == "ERR bad_form"
    expect ask("FORM 1:1") == "OK"
    expect ask("FEED") == "ERR hopper_empty"
    expect ask("LOAD 990\nLOAD 900") == "OK sheet=1\nOK sheet=2"
    expect ask("FEED").starts_with("OK sheet=1 ")
    expect ask("FEED") == "ERR path_occupied"
    expect ask("COUNT") == "OK loaded=2 hopper=1 path=1 accepted=0 aside=0"
  })
}

test "a sheet keeps its reading in the path, though its caller leaves and the form changes"
    with scenarios {
  with_server(() => {
    expect ask("PATH") == "ERR path_empty"
    report = feed_new("2:1,2,3", "99000/00000/90090")
    close("operator")
    wait(10m, jumps: 2)
    expect ask_as("ann", "FORM 1:1") == "OK"
    expect ask_as("ann", "PATH") == report
  })
}

test "a clear sheet goes to whichever tray the caller chooses" with scenarios {
  with_server(() => {
    _ = feed_new("2:1,2,3", "99000/00000/90090")
    expect ask("STACK 1") == "OK sheet=1 tray=accepted"
    _ = feed_new("2:1,2,3", "99000/00000/90090")
    expect ask("ASIDE 2") == "OK sheet=2 tray=aside"
    _ = feed_new("2:1,2,3", "90000/00000/90000")
    expect ask("STACK 3") == "OK sheet=3 tray=accepted"
    expect ask("TRAY accepted\nTRAY aside") == "OK 1=clear 3=clear\nOK 2=clear"
    expect ask("COUNT") == "OK loaded=3 hopper=0 path=0 accepted=2 aside=1"
  })
}

test "a repeated command doesn't move the next sheet" with scenarios {
  with_server(() => {
    _ = feed_new("2:1,2,3", "99000/00000/90090")
    expect ask("STACK 1\nSTACK 1") == "OK sheet=1 tray=accepted\nERR path_empty"
    _ = feed_new("2:1,2,3", "99000/00000/90090")
    expect ask("STACK 1\nASIDE 1\nSTACK 3") == "ERR wrong_sheet\nERR wrong_sheet\nERR wrong_sheet"
    expect ask("COUNT") == "OK loaded=2 hopper=0 path=1 accepted=1 aside=0"
  })
}

test "of callers that act at once, one feeds the sheet and one decides where it goes"
    with scenarios {
  with_server(() => {
    _ = ask("FORM 1:1\nLOAD 990\nLOAD 990")
    simulate(only: [], () => {
      feeds = tasks.map_index(3, i => ask_as("caller-{i}", "FEED")).sorted()
      expect feeds[..2] == ["ERR path_occupied", "ERR path_occupied"]
      expect feeds[2].starts_with("OK sheet=1 ")

      moves = tasks.map(["STACK", "ASIDE"], command => ask_as(command, "{command} 1"))
      expect (moves[0][..], moves[1][..], ask("TRAY accepted\nTRAY aside")[..]) is (
        "OK sheet=1 tray=accepted",
        "ERR path_empty",
        "OK 1=clear\nOK",
      ) | ("ERR path_empty", "OK sheet=1 tray=aside", "OK\nOK 1=clear")
    })
  })
}

test "sheets that are stuck together are fed together, and both are diverted" with scenarios {
  with_server(() => {
    expect ask("FORM 1:1\nLOAD 990 990\nLOAD 990") == "OK\nOK sheet=1 with=2\nOK sheet=3"
    expect ask("FEED") == "OK sheet=1 status=double_feed with=2"
    expect ask("COUNT") == "OK loaded=3 hopper=1 path=2 accepted=0 aside=0"
    expect ask("STACK 2") == "ERR wrong_sheet"
    expect ask("STACK 1") == "DIVERTED sheet=1 tray=aside"
    expect ask("TRAY aside") == "OK 1=double_feed 2=double_feed"
    expect ask("FEED").starts_with("OK sheet=3 status=clear ")
    expect ask("COUNT") == "OK loaded=3 hopper=0 path=1 accepted=0 aside=2"
  })
}

test "a pair stays stuck through the commands that come before its turn" with scenarios {
  with_server(() => {
    expect ask("LOAD 990 990\nLOAD 990 990") == "OK sheet=1 with=2\nOK sheet=3 with=4"
    expect ask("FEED\nFORM 1:1\nSTACK 1") == "ERR no_form\nOK\nERR path_empty"
    expect ask("FEED\nFORM 1:1") == "OK sheet=1 status=double_feed with=2\nOK"
    expect ask("STACK 1\nFORM 1:1") == "DIVERTED sheet=1 tray=aside\nOK"
    expect ask("FEED") == "OK sheet=3 status=double_feed with=4"
  })
}

test "a pair is loaded whole or not at all" with scenarios {
  with_server(() => {
    expect ask("LOAD 990 9x0\nLOAD 990 990 990") == "ERR bad_grid\nERR bad_arguments"
    expect ask("LOAD 990") == "OK sheet=1"
  })
}

test "a reset empties the machine, and doesn't reuse a sheet's number" with scenarios {
  with_server(() => {
    _ = ask("FORM 1:1\nLOAD 990\nLOAD 990 990\nLOAD 990\nLOAD 990")
    _ = ask("FEED\nSTACK 1\nFEED\nASIDE 2\nFEED")
    expect ask("COUNT") == "OK loaded=5 hopper=1 path=1 accepted=1 aside=2"
    expect ask("RESET\nCOUNT") == "OK\nOK loaded=0 hopper=0 path=0 accepted=0 aside=0"
    expect ask("FEED\nTRAY accepted\nTRAY aside") == "ERR no_form\nOK\nOK"
    expect feed_new("2:1,2,3", "99000/00000/90090").starts_with("OK sheet=6 status=clear ")
    expect ask("STACK 4\nSTACK 6") == "ERR wrong_sheet\nOK sheet=6 tray=accepted"
    expect ask("TRAY accepted\nCOUNT")
      == "OK 6=clear\nOK loaded=1 hopper=0 path=0 accepted=1 aside=0"
  })
}

test "the machine agrees with plain lists of sheets" (steps: List<Step>)
    with Scanner = machine.new() {
  var opening = List<Step>()
  if each(true, false) { opening.push(:set_form(:three_rows)) }

  // Random steps seldom leave several sheets aside, so some runs begin that way.
  if each(false, true) {
    for batch in Batch.all { opening.extend([:load(batch), :feed, :aside]) }
  }

  check_against_model(opening + steps)
}
