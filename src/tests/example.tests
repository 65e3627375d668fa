// The session that README.md shows, in its two parts.
import server/scenarios
import /src/main { with_server }
import ./helpers/caller { check }

test "README.md's example runs as shown" with scenarios {
  with_server(() => check([
    ("FORM 2:1,2,3", "OK"),
    ("LOAD 99200/00000/90090", "OK sheet=1"),
    ("LOAD 09009/00000/00799", "OK sheet=2"),
    ("FEED", "OK sheet=1 status=clear orientation=upright answers=A,C erasures=1B"),
    ("STACK 1", "OK sheet=1 tray=accepted"),
    ("FEED", "OK sheet=2 status=ambiguous orientation=upside_down answers=?,C erasures=none"),
    ("STACK 2", "DIVERTED sheet=2 tray=aside"),
    ("COUNT", "OK loaded=2 hopper=0 path=0 accepted=1 aside=1"),
    ("REFEED 2", "OK sheet=2"),
    ("FEED", "OK sheet=2 status=ambiguous orientation=upside_down answers=?,C erasures=none"),
    ("VIEW 2 1", "OK sheet=2 row=1 A=9 B=7 C=0"),
    (
      "SETTLE 2 1=A",
      "OK sheet=2 status=settled orientation=upside_down answers=A,C erasures=none settled=1",
    ),
    ("STACK 2", "OK sheet=2 tray=accepted"),
  ]))
}
