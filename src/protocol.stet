// Parses a line into a request. README.md lists the commands.
import ./form { Form }
import ./grid { Grid }
import ./refusal { Refusal }

pub type Request = set_form(Form) | load(Grid) | feed | path | count

pub fn parse(line: [u8]) -> Request {
  text = line.utf8() else fail Refusal.unknown_command
  words = text.words().list()
  match words {
    ["FORM", _, ..] => :set_form(form.parse(words[1..]) else fail Refusal.bad_form)
    ["LOAD", sheet] => :load(parse_grid(sheet))
    ["FEED"] => :feed
    ["PATH"] => :path
    ["COUNT"] => :count
    ["FORM" | "LOAD" | "FEED" | "PATH" | "COUNT", ..] => fail Refusal.bad_arguments
    else => fail Refusal.unknown_command
  }
}

fn parse_grid(word: Str) -> Grid { grid.parse(word) else fail Refusal.bad_grid }
