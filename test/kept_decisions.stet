// Fills the built server's memory, and only then settles every row of every doubtful sheet. Their
// decisions have to fit in the aside tray, and to last until the next feed.
import ./built_server { large_sheet }
import ./operator { Operator }

// The sheets are as small as their rows allow, so that their decisions add the most.
data Batch { memory: Setting, sheets: Size, rows: Size }

const batches: List<Batch> = [
  Batch { memory: "16M", sheets: 16_500, rows: 1 },
  Batch { memory: "32M", sheets: 17_000, rows: 9 },
  Batch { memory: "64M", sheets: 3_500, rows: 128 },
]

fn run_batch(batch: Batch) {
  Batch { memory, sheets, rows } = batch
  var server = built_server.start(memory)
  server.check("FORM {rows}:1", "OK")
  grid = List.filled(rows, "950").join("/000/")
  for _ in 0..sheets { _ = server.load([grid]) }
  _ = server.fill_memory([large_sheet()])

  operator = Operator { rows, choices: ["A", "-", "*"] }
  operator.settle_and_refeed(server, sheets, _ => {})
  for id in sheets + 1..=server.last_id { server.feed_and_set_aside(id) }
  operator.stack_refed(server, sheets, _ => {})
  server.stop()
}

fn main() {
  for batch in batches { run_batch(batch) }
}
