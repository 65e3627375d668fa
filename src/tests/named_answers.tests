// STACK N answers=LIST. desk.tests also tries every list that's one item away from the right one.
import server/scenarios
import /src/main { with_server }
import ./helpers/caller { ask, ask_as, ask_at_once, check }

with scenarios

test "a STACK that names answers moves the sheet only if it has them" {
  with_server(() => {
    _ = ask("FORM 2:1,2\nLOAD 9950/0000/9090\nFEED")
    expect ask("SETTLE 1 1=A").contains(" answers=A,B ")
    expect ask_as("ann", "SETTLE 1 1=B").contains(" answers=B,B ")
    for answers in ["A,B", "?,B", "B", "B,B,-"] {
      expect ask("STACK 1 answers={answers}") == "ERR answers_differ"
    }

    expect ask("COUNT") == "OK loaded=1 hopper=0 path=1 accepted=0 aside=0"
    expect ask("STACK 1 answers=B,B") == "OK sheet=1 tray=accepted"
    expect ask("STACK 1 answers=B,B") == "ERR path_empty"

    _ = ask("LOAD 9950/0000/9090\nLOAD 9900/0000/9000")
    expect ask("FEED\nSTACK 2 answers=?,B").ends_with("\nDIVERTED sheet=2 tray=aside")
    expect ask("FEED\nSTACK 3 answers=A,-").ends_with("\nOK sheet=3 tray=accepted")
  })
}

test "a STACK that names answers gets the first refusal that applies" {
  malformed = each(
    "STACK 2 answers=",
    "STACK 1 answers=A,",
    "STACK 1 answers=,A",
    "STACK 1 answers=AB",
    "STACK 1 answers=a",
    "STACK 1 ANSWERS=A",
    "STACK 1 A",
    "STACK one answers=A",
    "STACK 1 answers=A answers=A",
    "ASIDE 1 answers=A",
  )
  with_server(() => {
    expect ask("{malformed}\nSTACK 1 answers=A") == "ERR bad_arguments\nERR path_empty"
    _ = ask("FORM 2:1,2\nLOAD 9900")
    expect ask("FEED") == "OK sheet=1 status=timing_count expected=2 found=1"
    expect ask("STACK 1 answers=A") == "ERR answers_differ"
    expect ask("STACK 2 answers=A") == "ERR wrong_sheet"
    expect ask(malformed) == "ERR bad_arguments"
    expect ask("STACK 1") == "DIVERTED sheet=1 tray=aside"
  })
}

test "a double feed has no answers to name" {
  with_server(() => check([
    ("FORM 1:1,2", "OK"),
    ("LOAD 9900 9900", "OK sheet=1 with=2"),
    ("FEED", "OK sheet=1 status=double_feed with=2"),
    ("STACK 1 answers=A", "ERR answers_differ"),
    ("STACK 2 answers=A", "ERR wrong_sheet"),
    ("COUNT", "OK loaded=2 hopper=0 path=2 accepted=0 aside=0"),
    ("STACK 1", "DIVERTED sheet=1 tray=aside"),
    ("TRAY aside", "OK 1=double_feed 2=double_feed"),
  ]))
}

test "a sheet that's settled anew and stacked at once is accepted only with the answer that's named" {
  with_server(() => {
    _ = ask("FORM 1:1,2\nLOAD 9950\nFEED\nSETTLE 1 1=A")
    replies = ask_at_once(["SETTLE 1 1=B", "STACK 1 answers=A"])
    replaced = "OK sheet=1 status=settled orientation=upright answers=B erasures=none settled=1"
    if replies[0] == "ERR path_empty" {
      expect replies[1] == "OK sheet=1 tray=accepted"
    } else {
      expect replies == [replaced, "ERR answers_differ"] and ask("PATH") == replaced
    }
  })
}
