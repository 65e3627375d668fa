// What a caller does to a server that `with_server` has started.
import server/scenarios { write_bytes }

// Sends a line on the named connection, which stays open, and returns the reply.
pub fn ask_as(caller: Str, line: Str) -> Text {
  write_bytes(caller, "{line}\n", 1s).bytes().utf8_lossy().trim_suffix("\n")
}

pub fn ask(line: Str) -> Text { ask_as("operator", line) }

// Sets a form, loads a sheet and feeds it. Returns the reply to the FEED.
pub fn feed_new(form: Str, grid: Str) -> Text {
  expect ask("FORM {form}") == "OK"
  expect ask("LOAD {grid}").starts_with("OK sheet=")
  ask("FEED")
}
