// These tests run the real main on a simulated network and clock, and are about lines and
// connections. src/tests has a file for each subject of the commands.
import server/scenarios { checkpoint, close, send_sigterm, wait, write_bytes }
import ./tests/helpers/caller { ask, feed_new }

pub fn with_server(scenario: fn()) {
  scenarios.run(main, settings: ["--listen", "127.0.0.1:8090"], scenario)
}

test "a malformed request is refused, and the connection carries on" with scenarios {
  with_server(() => {
    expect ask(each("FORM", "STACK", "STACK one", "ASIDE -1", "TRAY top")) == "ERR bad_arguments"
    expect ask("LOAD\nLOAD 90x0\nCOUNT all\nCOUNT")
      == "ERR bad_arguments\nERR bad_grid\nERR bad_arguments\nOK loaded=0 hopper=0 path=0 accepted=0 aside=0"
  })
}

test "a line that isn't a command, or is too long, closes the connection" with scenarios {
  with_server(() => {
    unknown = write_bytes("ann", "HELLO\nLOAD 9090\n", 1s)
    expect unknown.bytes() == "ERR unknown_command\n" and unknown.is_closed()

    long = write_bytes("bob", "LOAD {"0".repeat(65_536)}\nLOAD 9090\n", 1s)
    expect long.bytes() == "ERR line_too_long\n" and long.is_closed()
    expect ask("LOAD 9090") == "OK sheet=1"
  })
}

test "a command is in upper case, and a blank line isn't one" with scenarios {
  line = each("count", "Count", "", "\r", " ")
  with_server(() => {
    reply = write_bytes("ann", "{line}\n", 1s)
    expect reply.bytes() == "ERR unknown_command\n" and reply.is_closed()
  })
}

test "a line may have exactly 64 KiB" with scenarios {
  with_server(() => {
    expect ask("LOAD 9090".pad_end(65_536)) == "OK sheet=1"
    expect ask("LOAD 9090".pad_end(65_537)) == "ERR line_too_long"
  })
}

test "a connection that begins as HTTP is closed with no reply, and its body isn't run"
    with scenarios {
  request = each("GET / HTTP/1.1\r\n", "POST / HTTP/1.1\r\nContent-Length: 7\r\n\r\n\nRESET\n")
  with_server(() => {
    expect ask("LOAD 9090") == "OK sheet=1"
    reply = write_bytes("browser", request, 1s)
    expect reply.bytes().is_empty() and reply.is_closed()
    expect ask("COUNT") == "OK loaded=1 hopper=1 path=0 accepted=0 aside=0"
  })
}

test "a connection that begins as TLS or STUN is closed with no reply" with scenarios {
  tls_hello: List<u8> = [0x16, 3, 1, 2, 0, 1, 0, 1, 0xfc, 3, 3]
  stun_request: List<u8> = [0, 1, 0, 0, 0x21, 0x12, 0xa4, 0x42]
  opening = each(tls_hello, stun_request)
  with_server(() => {
    expect ask("LOAD 9090") == "OK sheet=1"
    reply = write_bytes("browser", concat([opening, "\nRESET\nCOUNT\n"]), 1s)
    expect reply.bytes().is_empty() and reply.is_closed()
    expect ask("COUNT") == "OK loaded=1 hopper=1 path=0 accepted=0 aside=0"
  })
}

test "a line that isn't UTF-8 is an unknown command, however it begins" with scenarios {
  with_server(() => {
    reply = write_bytes("ann", concat(["LOAD 9", [0xff], "0\n"]), 1s)
    expect reply.bytes() == "ERR unknown_command\n" and reply.is_closed()
  })
}

// It might have been the start of "STACK 12".
test "a line that's cut off isn't run" with scenarios {
  with_server(() => {
    report = feed_new("2:1,2,3", "99000/00000/90090")
    expect write_bytes("ann", "STACK 1", 1s).bytes().is_empty()
    close("ann")
    wait(1s)
    expect ask("PATH") == report
  })
}

test "a connection is closed after 5 minutes of silence, with no reply" with scenarios {
  with_server(() => {
    expect ask("LOAD 9090") == "OK sheet=1"
    expect not write_bytes("operator", "", 295s).is_closed()
    ending = write_bytes("operator", "", 10s)
    expect ending.bytes().is_empty() and ending.is_closed()
  })
}

test "a request has 30 seconds to arrive, however it trickles in" with scenarios {
  with_server(() => {
    for piece in ["LO", "AD", " 9", "09"] { expect not write_bytes("ann", piece, 7s).is_closed() }
    ending = write_bytes("ann", "0", 4s)
    expect ending.bytes().is_empty() and ending.is_closed()
    expect ask("COUNT") == "OK loaded=0 hopper=0 path=0 accepted=0 aside=0"
  })
}

test "a shutdown doesn't wait for an idle caller" with scenarios {
  with_server(() => {
    expect ask("LOAD 9090") == "OK sheet=1"
    since = checkpoint()
    send_sigterm()
    expect since.exit_codes() == [0]
    elapsed_ms = checkpoint().at - since.at
    expect elapsed_ms < 1000
  })
}
