// Settles every row of many sheets and takes them round again, for the scripts in this folder.
import ./built_server { Server, ids, listing }

// The operator's sheets have this many rows, all in doubt, and each of `choices` is allowed in any.
pub data Operator { rows: Size, choices: List<Text> }

// Neighboring sheets get different decisions.
fn Operator.answers_for(self, id: Int) -> List<Str> {
  List.filled_by(@rows, at => @choices[(id + at) % @choices.size][..])
}

fn Operator.settled_report(self, id: Int) -> Text {
  "OK sheet={id} status=settled orientation=upright answers={@answers_for(id).join(",")}"
    + " erasures=none settled={List.filled_by(@rows, at => "{at + 1}").join(",")}"
}

// Settles the server's first sheets, sets them all aside, and then refeeds them with `keep`.
pub fn Operator.settle_and_refeed<E>(
  self,
  server: Server,
  sheets: Int,
  before_feed: fn(Int) fails E,
) {
  for id in 1..=sheets {
    before_feed(id)
    _ = server.ask("FEED")
    answers = @answers_for(id)
    decisions = List.filled_by(@rows, at => "{at + 1}={answers[at]}").join(" ")
    server.check("SETTLE {id} {decisions}", @settled_report(id))
    server.set_aside(id)
  }

  server.check("TRAY aside", listing(ids(1, sheets), _ => "settled"))
  for id in 1..=sheets { server.check("REFEED {id} keep", "OK sheet={id}") }
}

// Feeds those sheets again, and stacks them. Each has to show all of its decisions.
pub fn Operator.stack_refed<E>(self, server: Server, sheets: Int, before_feed: fn(Int) fails E) {
  for id in 1..=sheets {
    before_feed(id)
    server.check("FEED", @settled_report(id))
    server.stack(id)
  }

  server.check("TRAY accepted", listing(ids(1, sheets), _ => "settled"))
}
