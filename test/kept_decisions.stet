// Fills the built server's memory, and only then settles every row of every doubtful sheet. Their
// decisions have to fit in the aside tray, and to last until the next feed.
import exec
import net
import settings
import ./built_server { ask, check, fill_memory }

// The sheets are as small as their rows allow, so that their decisions add the most.
data Batch { memory: Setting, sheets: Size, rows: Size }

const batches: List<Batch> = [
  Batch { memory: "16M", sheets: 16_500, rows: 1 },
  Batch { memory: "32M", sheets: 17_000, rows: 9 },
  Batch { memory: "64M", sheets: 3_500, rows: 128 },
]

// Neighboring sheets get different decisions.
fn answers_for(id: Int, rows: Size) -> List<Str> {
  List.filled_by(rows, at => ["A", "-", "*"][(id + at) % 3])
}

fn settled_report(id: Int, rows: Size) -> Text {
  "OK sheet={id} status=settled orientation=upright answers={answers_for(id, rows).join(",")}"
    + " erasures=none settled={List.filled_by(rows, at => "{at + 1}").join(",")}"
}

fn run_batch(port: net.Port, batch: Batch) {
  Batch { memory, sheets, rows } = batch
  server = built_server.start(port, [exec.EnvVar { name: "STET_MEMORY", value: memory }])
  socket = net.connect("127.0.0.1", port)
  check(socket, "FORM {rows}:1", "OK")
  grid = List.filled(rows, "950").join("/000/")
  for id in 1..=sheets { check(socket, "LOAD {grid}", "OK sheet={id}") }
  large = fill_memory(socket)

  for id in 1..=sheets {
    _ = ask(socket, "FEED")
    answers = answers_for(id, rows)
    decisions = List.filled_by(rows, at => "{at + 1}={answers[at]}").join(" ")
    check(socket, "SETTLE {id} {decisions}", settled_report(id, rows))
    check(socket, "ASIDE {id}", "OK sheet={id} tray=aside")
  }

  listing = "OK{List.filled_by(sheets, at => " {at + 1}=settled").join("")}"
  check(socket, "TRAY aside", listing)
  for id in 1..=sheets { check(socket, "REFEED {id} keep", "OK sheet={id}") }
  for id in sheets + 1..=sheets + large {
    _ = ask(socket, "FEED")
    check(socket, "ASIDE {id}", "OK sheet={id} tray=aside")
  }

  for id in 1..=sheets {
    check(socket, "FEED", settled_report(id, rows))
    check(socket, "STACK {id}", "OK sheet={id} tray=accepted")
  }

  check(socket, "TRAY accepted", listing)
  built_server.stop(server)
}

fn main() {
  port = settings.port("PORT") else panic("PORT isn't set")
  for batch in batches { run_batch(port, batch) }
}
