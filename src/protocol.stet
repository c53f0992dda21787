// Parses a line into a request. README.md describes the protocol.
import time
import ./access { Role }
import ./holds { Hold }
import ./plans { Backup, Name }
import ./positions { Piece, Point, Position, TimelineId }
import ./pruning { KeepCount }
import ./restoring { Target }
import ./state { ChunkSize }
import ./writing { Promotion }

pub type Request =
  | promote(Promotion)
  | append(at: Point, written: Moment, size: ChunkSize)  // That many bytes follow the line.
  | timelines
  | read(Piece)
  | rewind(reached: Point)
  | standby(reached: Point)
  | standbys
  | dismiss(server: Text)
  | add_backup(Backup)
  | forget_backup(Name)
  | prune(KeepCount)
  | backups
  | plan(Target)
  | protect(Name, Target)
  | release(Name)
  | point(Name)
  | points
  | windows
  | hold(Name, Hold)
  | lift(Name)
  | holds
  | trim(cutoff: Moment)

// Parses a connection's first line into a role and a token.
pub fn parse_sign_in(line: [u8]) -> (Role, Text)? {
  ["AUTH", role, token] = (try line.utf8()).words().list() else return none
  (try Role.from_name(role), token)
}

// Returns none unless the line is a whole request, with every value in its range.
pub fn parse(line: [u8]) -> Request? {
  words = (try line.utf8()).words().list()
  match words {
    ["PROMOTE", timeline, parent, start, began] => :promote(Promotion {
      timeline: try parse_timeline(timeline),
      parent: if parent == "-" { none } else { try parse_timeline(parent) },
      start: try parse_position(start),
      began: try time.parse(began),
    })
    ["APPEND", timeline, position, written, size] => :append(
      try parse_point(timeline, position),
      try time.parse(written),
      try ChunkSize.of(try size.parse_digits(10)),
    )
    ["TIMELINES"] => :timelines
    ["READ", timeline, start, end] => :read(try parse_piece(timeline, start, end))
    ["REWIND", timeline, position] => :rewind(try parse_point(timeline, position))
    ["STANDBY", timeline, position] => :standby(try parse_point(timeline, position))
    ["STANDBYS"] => :standbys
    ["DISMISS", server] => :dismiss(try server.percent_decode())
    ["BACKUP", name, timeline, start, end] =>
      :add_backup(try parse_backup(name, timeline, start, end))
    ["FORGET", name] => :forget_backup(try Name.of(name))
    ["PRUNE", count] => :prune(try KeepCount.of(try count.parse_digits(10)))
    ["BACKUPS"] => :backups
    ["PLAN", ..] => :plan(try parse_target(words[1..]))
    ["PROTECT", name, ..] => :protect(try Name.of(name), try parse_target(words[2..]))
    ["RELEASE", name] => :release(try Name.of(name))
    ["POINT", name] => :point(try Name.of(name))
    ["POINTS"] => :points
    ["WINDOWS"] => :windows
    ["HOLD", name, from, to] => :hold(try Name.of(name), try parse_hold(from, to))
    ["LIFT", name] => :lift(try Name.of(name))
    ["HOLDS"] => :holds
    ["TRIM", cutoff] => :trim(try time.parse(cutoff))
    else => none
  }
}

fn parse_target(words: [Str]) -> Target? {
  match words {
    [moment] => :moment(try time.parse(moment))
    [timeline, position] => :point(try parse_point(timeline, position))
    else => none
  }
}

fn parse_backup(name: Str, timeline: Str, start_word: Str, end_word: Str) -> Backup? {
  start = try parse_position(start_word)
  end = try parse_point(timeline, end_word)
  if start > end.position { return none }
  Backup { name: try Name.of(name), start, end }
}

fn parse_hold(from_word: Str, to_word: Str) -> Hold? {
  from = try time.parse(from_word)
  if to_word == "-" { return Hold { from, to: none } }
  to = try time.parse(to_word)
  if to <= from { return none }
  Hold { from, to }
}

fn parse_piece(timeline: Str, start_word: Str, end_word: Str) -> Piece? {
  start = try parse_position(start_word)
  end = try parse_position(end_word)
  if start >= end { return none }
  Piece { timeline: try parse_timeline(timeline), start, end }
}

fn parse_point(timeline: Str, position: Str) -> Point? {
  Point { timeline: try parse_timeline(timeline), position: try parse_position(position) }
}

fn parse_timeline(word: Str) -> TimelineId? { TimelineId.of(try word.parse_digits(10)) }

fn parse_position(word: Str) -> Position? { Position.of(try word.parse_digits(10)) }
