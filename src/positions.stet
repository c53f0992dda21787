// Places in the database's history. Each range is part of its type, so it's checked once, where the
// value is read from a request or from the disk.

pub const max_position = 1 << 62

// The number of bytes of log that come before a place. A branch goes on counting from its fork.
pub type Position = Int where 0 <= it <= max_position

// Timelines are numbered from 1, in the order of their promotions.
pub type TimelineId = Int where it >= 1

// A place on a timeline. It stands for all of the log that leads there.
pub data Point { timeline: TimelineId, position: Position }

// Whether a point was reached after a timeline's byte was written, on whichever branch.
pub spec fn Point.follows(self, timeline: Int, position: Int) -> Bool {
  timeline < @timeline or (timeline == @timeline and position < @position)
}

// The bytes that were written to one timeline from `start` up to, but not including, `end`.
pub data Piece { timeline: TimelineId, start: Position, end: Position } where start < end

// The positions on one timeline from `first` to `last`, including both.
pub data Stretch { timeline: TimelineId, first: Position, last: Position } where first <= last

pub fn Stretch.has(self, point: Point) -> Bool {
  point.timeline == @timeline and @first <= point.position <= @last
}

pub fn Stretch.first_point(self) -> Point { Point { timeline: @timeline, position: @first } }

pub fn Stretch.last_point(self) -> Point { Point { timeline: @timeline, position: @last } }
