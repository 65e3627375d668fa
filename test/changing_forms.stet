// Fills the built server with the largest sheets, and then settles every row of each, with a FORM
// before every FEED. Each decision has to last, with its row's bubbles, until the next feed.
import exec
import net
import settings
import ./built_server { ask, check }

const rows = 128

// A board has two papers, or else no two sheets share a form.
data Batch { memory: Setting, at_least: Size, has_two_papers: Bool }

// Loads stop at 70% of the limit, so the first of these also checks README.md's figure for memory.
const batches: List<Batch> = [
  Batch { memory: "600M", at_least: 20_000, has_two_papers: true },
  Batch { memory: "16M", at_least: 300, has_two_papers: true },
  Batch { memory: "128M", at_least: 3_900, has_two_papers: false },
]

fn bubbles_from(first: Int) -> Text {
  List.filled_by(26, at => "{first + 2 * at}-{first + 2 * at + 1}").join(",")
}

fn form_for(id: Int, batch: Batch) -> Text {
  if batch.has_two_papers { return "FORM {rows}:{bubbles_from(2 - id % 2)}" }
  "FORM {List.filled_by(16, bit => "{rows / 16}:{bubbles_from(1 + ((id >> bit) & 1))}").join(" ")}"
}

// Neighboring sheets get different decisions.
fn answers_for(id: Int) -> List<Str> {
  List.filled_by(rows, at => ["A", "M", "Z", "-", "*"][(id + at) % 5])
}

fn settled_report(id: Int) -> Text {
  "OK sheet={id} status=settled orientation=upright answers={answers_for(id).join(",")}"
    + " erasures=none settled={List.filled_by(rows, at => "{at + 1}").join(",")}"
}

fn load_until_full(socket: net.Conn) -> Int {
  row = "9{"5".repeat(53)}{"0".repeat(10)}/{"0".repeat(64)}"
  built_server.fill_memory(socket, List.filled(rows, row).join("/"))
}

fn run_batch(port: net.Port, batch: Batch) {
  server = built_server.start(port, [exec.EnvVar { name: "STET_MEMORY", value: batch.memory }])
  socket = net.connect("127.0.0.1", port)
  sheets = load_until_full(socket)
  if sheets < batch.at_least { panic("only {sheets} sheets were taken") }

  for id in 1..=sheets {
    check(socket, form_for(id, batch), "OK")
    _ = ask(socket, "FEED")
    answers = answers_for(id)
    decisions = List.filled_by(rows, at => "{at + 1}={answers[at]}").join(" ")
    check(socket, "SETTLE {id} {decisions}", settled_report(id))
    check(socket, "ASIDE {id}", "OK sheet={id} tray=aside")
  }

  check(socket, "TRAY aside", "OK{List.filled_by(sheets, at => " {at + 1}=settled").join("")}")
  for id in 1..=sheets { check(socket, "REFEED {id} keep", "OK sheet={id}") }
  for id in 1..=sheets {
    check(socket, form_for(id, batch), "OK")
    check(socket, "FEED", settled_report(id))
    check(socket, "STACK {id}", "OK sheet={id} tray=accepted")
  }

  built_server.stop(server)
}

fn main() {
  port = settings.port("PORT") else panic("PORT isn't set")
  for batch in batches { run_batch(port, batch) }
}
