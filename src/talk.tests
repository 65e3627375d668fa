with Scanner = machine.new()

// Carries out a line with no server or network, which is quick enough for generated tests.
pub fn reply_to(line: Str) -> Text {
  respond(protocol.parse(line)) catch reason { "ERR {reason.name}" }
}

test "any request gets a reply of one line" (command: Text, blocks: List<Text>, bytes: List<u8>) {
  word = each("FORM", "LOAD", "STACK", "TRAY", "REFEED", "VIEW", "SETTLE 1", "STACK 1", command)
  expect not reply_to("{word} {blocks.join(" ")}").has('\n')
  _ = protocol.parse(bytes) catch _ { return }
}
