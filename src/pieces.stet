// Treats a list of pieces as a set of bytes. They may overlap, and be in any order.
import ./positions { max_position, Piece, Point, Position, TimelineId }

// Whether one of the pieces has a timeline's byte at a position.
pub spec fn has_byte(pieces: [Piece], timeline: Int, position: Int) -> Bool {
  any piece in pieces {
    piece.timeline == timeline and piece.start <= position < piece.end
  }
}

pub fn every_position(timeline: TimelineId) -> Piece {
  Piece { timeline, start: 0, end: max_position }
}

// Whether a piece shares a byte with any of the others.
pub fn overlaps(piece: Piece, others: [Piece]) -> Bool {
  claim result
    == any position in piece.start..piece.end { has_byte(others, piece.timeline, position) }

  prove every other in others {
    if share_a_byte(piece, other) {
      has_byte(others, piece.timeline, max(piece.start, other.start))
    }
  }

  others.any(other => share_a_byte(piece, other))
}

fn share_a_byte(a: Piece, b: Piece) -> Bool {
  a.timeline == b.timeline and a.start < b.end and b.start < a.end
}

// Returns what's left of a piece once the holes are cut out of it, in order.
pub fn subtract(whole: Piece, holes: [Piece]) -> List<Piece> {
  claim every piece in result {
    piece.timeline == whole.timeline and whole.start <= piece.start and piece.end <= whole.end
  }

  claim every position in whole.start..whole.end {
    has_byte(result, whole.timeline, position) != has_byte(holes, whole.timeline, position)
  }

  sorted = holes.filter(hole => share_a_byte(whole, hole)).sorted_by(hole => hole.start)
  prove every position in whole.start..whole.end {
    has_byte(sorted, whole.timeline, position) == has_byte(holes, whole.timeline, position)
  }

  var left = List<Piece>(), next = whole.start
  for index, hole in sorted {
    invariant whole.start <= next
    invariant every piece in left {
      piece.timeline == whole.timeline
        and whole.start <= piece.start
        and piece.end <= min(next, whole.end)
    }

    invariant every earlier in sorted[..index] { earlier.end <= next }
    invariant every position in whole.start..next {
      has_byte(left, whole.timeline, position) != has_byte(sorted, whole.timeline, position)
    }

    if next < hole.start { left.push(Piece { ..whole, start: next, end: hole.start }) }
    next = max(next, hole.end)
  }

  if next < whole.end { left.push(Piece { ..whole, start: next }) }
  left
}

// Returns the bytes of `whole` that are in any of the parts, as the fewest pieces.
pub fn merge(whole: Piece, parts: [Piece]) -> List<Piece> {
  subtract(whole, subtract(whole, parts))
}

// Whether `outer` has each of a timeline's bytes that `inner` has. Comparing them pair by pair
// would be slow, since a timeline can have a gap for each protected point.
pub fn covers(outer: [Piece], inner: [Piece], timeline: TimelineId) -> Bool {
  claim result == every position in 0..max_position {
    if has_byte(inner, timeline, position) { has_byte(outer, timeline, position) }
  }

  whole = every_position(timeline)
  missed = subtract(whole, subtract(whole, inner) + outer)
  prove if missed.size > 0 { has_byte(missed, timeline, missed[0].start) }
  missed.is_empty()
}

// Returns how far forward one can go from a point, up to a limit, without passing a hole's byte.
pub fn clear_until(holes: [Piece], from: Point, limit: Position) -> Position {
  claim min(from.position, limit) <= result <= limit
  claim result == limit or has_byte(holes, from.timeline, result)
  claim every position in from.position..result { not has_byte(holes, from.timeline, position) }

  var until = limit
  for hole in holes {
    if hole.timeline == from.timeline and from.position < hole.end {
      until = min(until, max(hole.start, from.position))
    }
  }

  until
}

// The same, going back.
pub fn clear_since(holes: [Piece], to: Point, limit: Position) -> Position {
  claim limit <= result <= max(to.position, limit)
  claim result == limit or has_byte(holes, to.timeline, result - 1)
  claim every position in result..to.position { not has_byte(holes, to.timeline, position) }

  var since = limit
  for hole in holes {
    if hole.timeline == to.timeline and hole.start < to.position {
      since = max(since, min(hole.end, to.position))
    }
  }

  since
}

// Counts a byte twice if two pieces have it.
pub fn total_size(pieces: [Piece]) -> Int { pieces.sum(piece => piece.end - piece.start) }
