// Parses a line into a request. README.md describes the protocol.
import ./access { Role }
import ./positions { Position, TimelineId }
import ./writing { Promotion }

pub type Request = promote(Promotion) | timelines

// Parses a connection's first line into a role and a token.
pub fn parse_sign_in(line: [u8]) -> (Role, Text)? {
  ["AUTH", role, token] = (try line.utf8()).words().list() else return none
  (try Role.from_name(role), token)
}

// Returns none unless the line is a whole request, with every value in its range.
pub fn parse(line: [u8]) -> Request? {
  match (try line.utf8()).words().list() {
    ["PROMOTE", timeline, parent, start] => :promote(Promotion {
      timeline: try parse_timeline(timeline),
      parent: if parent == "-" { none } else { try parse_timeline(parent) },
      start: try parse_position(start),
    })
    ["TIMELINES"] => :timelines
    else => none
  }
}

fn parse_timeline(word: Str) -> TimelineId? { TimelineId.of(try word.parse_digits(10)) }

fn parse_position(word: Str) -> Position? { Position.of(try word.parse_digits(10)) }
