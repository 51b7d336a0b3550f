// Parses the lines that carriers send. README.md lists the commands.
import ./rejection { Rejection }

pub type Command = list_slots

// Returns the token, or none if this isn't a LOGIN line.
pub fn parse_login(line: [u8]) -> Str? { (try line.utf8()).strip_prefix("LOGIN ") }

pub fn parse_command(line: [u8]) -> Command {
  text = line.utf8() else fail Rejection.unknown_command
  match text.words().list() {
    ["SLOTS"] => :list_slots
    ["SLOTS", ..] => fail Rejection.bad_arguments
    else => fail Rejection.unknown_command
  }
}
