// Parses a line into a request. README.md lists the commands.
import ./bundles { BundleSize, Job }
import ./names { Name }
import ./rejection { Rejection }

pub type Command = | add(ticket: Name, job: Job, pieces: BundleSize)

// Returns the token of an `AUTH token` line.
pub fn parse_sign_in(line: [u8]) -> Str? { (try line.utf8()).strip_prefix("AUTH ") }

pub fn parse(line: [u8]) -> Command {
  text = line.utf8() else fail Rejection.unknown
  match text.words().list()[..] {
    ["ADD", ticket, style, operation, pieces] =>
      :add(parse_name(ticket), parse_job(style, operation), parse_bundle_size(pieces))
    [word, ..] if is_command(word) => fail Rejection.bad
    else => fail Rejection.unknown
  }
}

fn is_command(word: Str) -> Bool { word is "ADD" }

fn parse_name(word: Str) -> Name { Name.of(word) else fail Rejection.bad }

fn parse_number(word: Str) -> Int { word.parse_digits(10) else fail Rejection.bad }

fn parse_job(style: Str, operation: Str) -> Job {
  Job { style: parse_name(style), operation: parse_name(operation) }
}

fn parse_bundle_size(word: Str) -> BundleSize {
  BundleSize.of(parse_number(word)) else fail Rejection.bad
}
