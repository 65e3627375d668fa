// Parses a line into a request. README.md lists the commands.
import ./grid { Grid }
import ./refusal { Refusal }

pub type Request = load(Grid) | count

pub fn parse(line: [u8]) -> Request {
  text = line.utf8() else fail Refusal.unknown_command
  match text.words().list() {
    ["LOAD", sheet] => :load(parse_grid(sheet))
    ["COUNT"] => :count
    ["LOAD" | "COUNT", ..] => fail Refusal.bad_arguments
    else => fail Refusal.unknown_command
  }
}

fn parse_grid(word: Str) -> Grid { grid.parse(word) else fail Refusal.bad_grid }
