// What a caller does to a server that `with_server` has started.
import tasks
import server/scenarios { write_bytes }

// Sends a line on the named connection, which stays open, and returns the reply.
pub fn ask_as(caller: Str, line: Str) -> Text {
  write_bytes(caller, "{line}\n", 1s).bytes().utf8_lossy().trim_suffix("\n")
}

pub fn ask(line: Str) -> Text { ask_as("operator", line) }

// Sends each request in turn, and expects the reply that's beside it.
pub fn check(script: [(Str, Str)]) {
  for (request, reply) in script { expect (request, ask(request)[..]) == (request, reply) }
}

// Has a different caller send each line, in any order that the simulation finds.
pub fn ask_at_once(lines: [Str]) -> List<Text> {
  simulate(only: [], () => tasks.map_index(lines.size, i => ask_as("caller-{i}", lines[i])))
}

// Sets a form, loads a sheet and feeds it. Returns the reply to the FEED.
pub fn feed_new(form: Str, grid: Str) -> Text {
  expect ask("FORM {form}") == "OK"
  expect ask("LOAD {grid}").starts_with("OK sheet=")
  ask("FEED")
}
