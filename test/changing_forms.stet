// Fills the built server with the largest sheets, and then settles every row of each, with a FORM
// before every FEED. Each decision has to last, with its row's bubbles, until the next feed.
import ./built_server
import ./operator { Operator }

const rows = 128

// A board has two papers, or else no two sheets share a form.
data Batch { memory: Setting, at_least: Size, has_two_papers: Bool }

// Loads stop at 70% of the limit, so the first of these also checks README.md's figure for memory.
const batches: List<Batch> = [
  Batch { memory: "600M", at_least: 20_000, has_two_papers: true },
  Batch { memory: "16M", at_least: 300, has_two_papers: true },
  Batch { memory: "128M", at_least: 3_900, has_two_papers: false },
]

fn bubbles_from(first: Int) -> Text {
  List.filled_by(26, at => "{first + 2 * at}-{first + 2 * at + 1}").join(",")
}

fn form_for(id: Int, batch: Batch) -> Text {
  if batch.has_two_papers { return "FORM {rows}:{bubbles_from(2 - id % 2)}" }
  "FORM {List.filled_by(16, bit => "{rows / 16}:{bubbles_from(1 + ((id >> bit) & 1))}").join(" ")}"
}

fn run_batch(batch: Batch) {
  var server = built_server.start(batch.memory)
  row = "9{"5".repeat(53)}{"0".repeat(10)}/{"0".repeat(64)}"
  sheets = server.fill_memory([List.filled(rows, row).join("/")], batch.at_least)

  operator = Operator { rows, choices: ["A", "M", "Z", "-", "*"] }
  operator.settle_and_refeed(server, sheets, id => server.check(form_for(id, batch), "OK"))
  operator.stack_refed(server, sheets, id => server.check(form_for(id, batch), "OK"))
  server.stop()
}

fn main() {
  for batch in batches { run_batch(batch) }
}
