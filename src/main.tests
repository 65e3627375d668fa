// These tests run the real main on a simulated network and clock.
import tasks
import server/scenarios { checkpoint, send_sigterm, write_bytes }

fn with_server(scenario: fn()) {
  scenarios.run(main, settings: ["--listen", "127.0.0.1:8090"], scenario)
}

// Sends a line on the named connection, which stays open, and returns the reply.
fn ask_as(caller: Str, line: Str) -> Text {
  write_bytes(caller, "{line}\n", 1s).bytes().utf8_lossy().trim_suffix("\n")
}

fn ask(line: Str) -> Text { ask_as("operator", line) }

test "callers share one hopper" with scenarios {
  with_server(() => {
    expect ask_as("ann", "LOAD 9090") == "OK sheet=1"
    expect ask_as("bob", "LOAD 9000/0000\r") == "OK sheet=2"
    expect ask("COUNT") == "OK loaded=2 hopper=2"
  })
}

test "a malformed request is refused, and the connection carries on" with scenarios {
  with_server(() => {
    expect ask("LOAD\nLOAD 90x0\nCOUNT all\nCOUNT")
      == "ERR bad_arguments\nERR bad_grid\nERR bad_arguments\nOK loaded=0 hopper=0"
  })
}

test "a line that isn't a command, or is too long, closes the connection" with scenarios {
  with_server(() => {
    unknown = write_bytes("ann", "HELLO\nLOAD 9090\n", 1s)
    expect unknown.bytes() == "ERR unknown_command\n" and unknown.is_closed()

    long = write_bytes("bob", "LOAD {"0".repeat(65_536)}\nLOAD 9090\n", 1s)
    expect long.bytes() == "ERR line_too_long\n" and long.is_closed()
    expect ask("LOAD 9090") == "OK sheet=1"
  })
}

test "callers that load at once each get a different sheet number" with scenarios {
  with_server(() => {
    replies = simulate(only: [], () => tasks.map_index(3, i => ask_as("caller-{i}", "LOAD 9090")))
    expect replies.sorted() == ["OK sheet=1", "OK sheet=2", "OK sheet=3"]
  })
}

test "a shutdown doesn't wait for an idle caller" with scenarios {
  with_server(() => {
    expect ask("LOAD 9090") == "OK sheet=1"
    since = checkpoint()
    send_sigterm()
    expect since.exit_codes() == [0]
    elapsed_ms = checkpoint().at - since.at
    expect elapsed_ms < 1000
  })
}
