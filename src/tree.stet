// The tree of timelines. A timeline's *line* is its whole history: its ancestors' bytes up to each
// fork, and then its own.
part proofs/tree

import ./positions { Piece, Point, Position, Stretch, TimelineId }
import ./refusal { Refusal }

// One primary's stretch of history. It shares its parent's log before `start`, and has its own
// from there to `end`.
pub data Timeline {
  parent: TimelineId?,  // Only the first timeline has none.
  start: Position,
  end: Position,
  writer: Text,  // The server that was promoted.
  began: Moment,
  latest: Moment,  // The time of its last append, or else `began`.
} where start <= end

pub fn Timeline.check_reaches(self, position: Position) {
  if not (@start <= position <= @end) { fail Refusal.range(@start, @end) }
}

// Where it left its parent.
pub fn Timeline.fork(self) -> Point? { Point { timeline: try @parent, position: @start } }

pub fn Timeline.has_same_promotion(self, other: Timeline) -> Bool {
  @parent == other.parent
    and @start == other.start
    and @writer == other.writer
    and @began == other.began
}

// Timeline n is at index n - 1.
pub data Tree { timelines: List<Timeline> }
  where every index in 0..timelines.size {
    match timelines[index].parent {
      some(parent) => parent <= index
        and timelines[parent - 1].start <= timelines[index].start <= timelines[parent - 1].end
      none => index == 0
    }
  }

pub fn Tree.timeline(self, id: TimelineId) -> read Timeline {
  if id > @timelines.size { fail Refusal.missing }
  @timelines[id - 1]
}

pub fn Tree.has(self, point: Point) -> Bool {
  @timelines.get(point.timeline - 1) is some(timeline)
    and timeline.start <= point.position <= timeline.end
}

pub spec fn Tree.has_stretch(self, stretch: Stretch) -> Bool {
  @has(stretch.first_point()) and @has(stretch.last_point())
}

// The end of the newest timeline.
pub fn Tree.tip(self) -> Point {
  require not @timelines.is_empty()

  Point { timeline: @timelines.size, position: @timelines[@timelines.size - 1].end }
}

pub spec fn Tree.is_tip(self, point: Point) -> Bool {
  point.timeline == @timelines.size and @timelines.last()?.end == point.position
}

// Takes a position that's past its timeline's end to mean that end.
pub fn Tree.within_log(self, reached: Point) -> Point {
  require @timelines.get(reached.timeline - 1) is some(own) and own.start <= reached.position

  Point { ..reached, position: min(reached.position, @timelines[reached.timeline - 1].end) }
}

// Which timeline's byte a line has at a position.
pub spec fn Tree.owner(self, line: Int, position: Int) -> Int {
  claim min(1, line) <= result <= line
  decreases max(line, 0)

  timeline = @timelines.get(line - 1) else return line
  if timeline.parent is some(parent) and parent < line and position < timeline.start {
    @owner(parent, position)
  } else {
    line
  }
}

// Returns each line's owner at a position, in order of timeline.
fn Tree.owners_at(self, position: Int) -> List<TimelineId> {
  claim result.size == @timelines.size
  claim every index, owner in result { owner == @owner(index + 1, position) }

  var owners = List<TimelineId>()
  for index, timeline in @timelines {
    owner = if timeline.parent is some(parent) and position < timeline.start {
      owners[parent - 1]
    } else {
      index + 1
    }

    owners.push(owner)
  }

  owners
}

// Whether the history that leads to a point is also a line's.
pub spec fn Tree.has_same_past(self, point: Point, line: Int) -> Bool {
  every position in 0..point.position { @owner(point.timeline, position) == @owner(line, position) }
}

// Tells which lines have the history that leads to one point. Lines that share a byte share all
// that came before it, so one pass to find each line's owner of the point's last byte is enough.
pub type Past { owners: List<TimelineId>, own: TimelineId }

pub fn Tree.past_of(self, point: Point) -> Past {
  claim result.owners.size == @timelines.size
  claim every line in 1..=@timelines.size {
    result.is_shared_by(line) == @has_same_past(point, line)
  } by {
    lines_that_share_a_byte_share_its_past(self, point, line)
  }

  owners = @owners_at(point.position - 1)
  own = owners[point.timeline - 1]
  Past { owners, own }
}

pub fn Past.is_shared_by(self, line: TimelineId) -> Bool { @owners[line - 1] == @own }

// Returns a position of a line as a point on the ancestor that it belongs to.
pub fn Tree.point_on(self, line: TimelineId, position: Position) -> Point {
  require line <= @timelines.size

  claim result.position == position and @has_same_past(result, line)
  claim if @timelines[0].start <= position <= @timelines[line - 1].end { @has(result) }

  var id = line
  while @timelines[id - 1].fork() is some(fork) and position < fork.position { id = fork.timeline }

  Point { timeline: id, position }
}

// A point at the very start of a timeline is its parent's too.
pub fn Tree.oldest_timeline_with(self, point: Point) -> TimelineId {
  claim @has_same_past(point, result)
  claim if @has(point) {
    @has(Point { ..point, timeline: result })
      and result == @owner(point.timeline, point.position - 1)
  }

  var id = point.timeline
  while @timelines[id - 1].fork() is some(fork) and fork.position == point.position {
    id = fork.timeline
  }

  id
}

// Returns how far the history that leads to a point is also a line's.
pub fn Tree.shared_until(self, point: Point, line: TimelineId) -> Position {
  require point.timeline <= @timelines.size and line <= @timelines.size

  claim result <= point.position
  claim every position in 0..point.position {
    (@owner(point.timeline, position) == @owner(line, position)) == (position < result)
  }

  // A parent is older than its child, so climbing from the newer side finds the common ancestor.
  var left = point.timeline, right = line, shared = point.position
  while left != right {
    invariant every position in 0..shared {
      @owner(point.timeline, position) == @owner(left, position)
        and @owner(line, position) == @owner(right, position)
    }

    // Past a fork that has been climbed, the two lines never agree again.
    invariant every position in shared..point.position {
      @owner(point.timeline, position) != @owner(line, position)
    }

    newer = @timelines[max(left, right) - 1]
    parent = newer.parent else panic("only the first timeline has no parent")
    shared = min(shared, newer.start)
    if left > right { left = parent } else { right = parent }
  }

  shared
}

// Whether the pieces lead from one position to another, each starting where the last one ended.
pub spec fn has_no_gaps(pieces: [Piece], from: Int, to: Int) -> Bool {
  if pieces.size == 0 { return from == to }
  pieces[0].start == from
    and pieces[pieces.size - 1].end == to
    and every index in 1..pieces.size { pieces[index - 1].end == pieces[index].start }
}

// Whether all of a piece's bytes were written, and belong to a line.
pub spec fn Tree.is_on_line(self, piece: Piece, line: Int) -> Bool {
  @timelines.get(piece.timeline - 1) is some(timeline)
    and timeline.start <= piece.start
    and piece.end <= timeline.end
    and every position in piece.start..piece.end { @owner(line, position) == piece.timeline }
}

// Returns the log that leads from a position to a point, as one piece for each timeline on the way.
pub fn Tree.pieces(self, from: Position, to: Point) -> List<Piece> {
  require @has(to) and @timelines[0].start <= from <= to.position

  claim has_no_gaps(result, from, to.position)
  claim every piece in result { @is_on_line(piece, to.timeline) }

  var pieces = List<Piece>(), id = to.timeline, end = to.position
  while from < end {
    invariant end == from or (from < end and @has(Point { timeline: id, position: end }))
    invariant every position in from..end { @owner(to.timeline, position) == @owner(id, position) }
    invariant has_no_gaps(pieces.reversed(), end, to.position)

    timeline = @timelines[id - 1]
    start = max(from, timeline.start)
    if start < end { pieces.push(Piece { timeline: id, start, end }) }
    end = start
    id = timeline.parent else break
  }

  pieces.reversed()
}

// Whether the newest line has a byte at a position, and a server whose log ends at `reached` lacks
// it.
pub spec fn Tree.is_missed(self, reached: Point, position: Int) -> Bool {
  @timelines.last() is some(newest) and position < newest.end and not @is_kept(reached, position)
}

// Whether that server has a byte at a position, and it belongs to the newest line.
pub spec fn Tree.is_kept(self, reached: Point, position: Int) -> Bool {
  position < reached.position
    and @owner(reached.timeline, position) == @owner(@timelines.size, position)
}

// What a returning server has to do: discard its log from `keep_until` on, and then read `missed`.
pub data Rewind { keep_until: Position, missed: List<Piece> }

// `reached` is the end of the server's own log, which may be past what it ever sent here.
pub fn Tree.rewind(self, reached: Point) -> Rewind {
  // Any server whose log is on a known timeline gets an answer.
  claim succeeds
    == (@timelines.get(reached.timeline - 1) is some(own) and own.start <= reached.position)

  // **Rewinding.** It keeps exactly those of its bytes that the newest timeline's line has too.
  claim if succeeds {
    result.keep_until <= reached.position and every position in 0..reached.position {
      (position < result.keep_until)
        == (@owner(reached.timeline, position) == @owner(@timelines.size, position))
    }
  }

  // **Catching up.** It's told of every byte of that line from there on, once and in order. A
  // server that's ahead of the follower lacks nothing.
  claim if succeeds {
    end = @timelines[@timelines.size - 1].end
    has_no_gaps(result.missed, min(result.keep_until, end), end)
      and every piece in result.missed { @is_on_line(piece, @timelines.size) }
  }

  timeline = @timeline(reached.timeline)
  if reached.position < timeline.start { fail Refusal.range(timeline.start, timeline.end) }

  tip = @tip()
  keep_until = @shared_until(reached, tip.timeline)
  Rewind {
    keep_until,
    missed: if keep_until < tip.position { @pieces(keep_until, tip) } else { [] },
  }
}
