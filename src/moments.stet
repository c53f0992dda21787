// Relates times to positions. Every promotion and append carries the primary's time, and those
// never go back, so each moment belongs to one timeline and one position on it.
part proofs/moments

import server/store
import ./periods { end_of_time, Period }
import ./positions { Point, Position, Stretch, TimelineId }
import ./refusal { Refusal }
import ./state { Chunk, ChunkKey, State }
import ./validity { is_valid }

const max_clock_skew = 5m

// One append with a mistaken year would make all later ones look backdated, and one such cutoff
// would trim nearly everything.
pub fn check_not_future(moment: Moment, now: Moment) {
  if moment > now + max_clock_skew { fail Refusal.future(now) }
}

// The earliest moment that's refused for being in the future.
pub fn first_future(now: Moment) -> Moment { now + max_clock_skew + 1us }

// Until something later is recorded, log that's still on its way can move a moment's position.
pub fn check_settled(state: State, moment: Moment) {
  claim succeeds == state.is_settled(moment)

  if state.newest() == 0 { fail Refusal.missing }
  latest = state.latest()
  if moment >= latest { fail Refusal.pending(latest) }
}

// Whether a timeline was the last to have been promoted by a moment.
pub spec fn was_in_use(state: State, id: TimelineId, moment: Moment) -> Bool {
  state.timelines.row(id) is some(timeline)
    and timeline.began <= moment
    and every other_id: TimelineId {
      if state.timelines.row(other_id) is some(other) and other.began <= moment { other_id <= id }
    }
}

// Whether what's stored shows that the database was at a point at a moment. Either nothing more was
// written to its timeline, or the moment falls between the times of the appends on either side.
pub spec fn was_at(state: State, point: Point, moment: Moment) -> Bool {
  timeline = state.timelines.row(point.timeline) else return false
  if not was_in_use(state, point.timeline, moment) { return false }
  if timeline.latest <= moment { return point.position == timeline.end }

  next = state.chunks.row((point.timeline, point.position)) else return false
  next.previous <= moment < next.written
}

pub proof fn a_moment_has_one_point(state: State, point: Point, other: Point, moment: Moment) {
  require is_valid(state), was_at(state, point, moment), was_at(state, other, moment)

  claim point == other
}

// Whether each settled moment that meant a protected point is still settled, and still means it.
pub spec fn keeps_protected_moments(before: State, after: State) -> Bool {
  every (_, plan) in after.protected.entries() {
    every moment: Moment {
      if before.is_settled(moment) and was_at(before, plan.target, moment) {
        after.is_settled(moment) and was_at(after, plan.target, moment)
      }
    }
  }
}

// Whether a moment keeps its point for as long as the byte after that isn't trimmed. An unsettled
// moment only has to until the next append or promotion.
pub spec fn keeps_untrimmed_moments(before: State, after: State) -> Bool {
  every point: Point, moment: Moment {
    if was_at(before, point, moment)
        and not after.is_trimmed(point.timeline, point.position)
        and (before.is_settled(moment) or identical(after.timelines, before.timelines)) {
      was_at(after, point, moment)
    }
  }
}

// Returns where the database was at a moment, even if that branch was later abandoned.
pub fn point_at(state: State, moment: Moment) -> Point {
  claim if succeeds { was_at(state, result, moment) }

  // **Moments.** Each stored append that was written by then ends at or before that point, and each
  // later one starts at or after it.
  claim if succeeds and is_valid(state) {
    every id: TimelineId, start: Position {
      if state.chunks.row((id, start)) is some(chunk) {
        if chunk.written <= moment {
          result.follows(id, start + chunk.bytes.size - 1)
        } else {
          not result.follows(id, start)
        }
      }
    }
  }

  timeline = timeline_at(state, moment) else fail Refusal.missing
  position = position_at(state, timeline, moment) else fail Refusal.trimmed
  Point { timeline, position }
}

// Like `point_at`, but a moment whose position is unknown counts as the first later one whose
// position is known. Returns none for a moment before the first promotion.
pub fn first_known_point(state: State, moment: Moment) -> Point? {
  claim every later: Moment, point: Point {
    if is_valid(state) and later >= moment and was_at(state, point, later) {
      succeeds and not (result is some(found) and found.follows(point.timeline, point.position))
    }
  }

  // It's no older than the moment, or a trim would keep log that nothing needs.
  claim if succeeds and is_valid(state) and result is some(found) {
    any later: Moment { later >= moment and was_at(state, found, later) }
  }

  var id = try timeline_at(state, moment), earliest = moment
  loop {
    invariant moment <= earliest and state.timelines.row(id) is some(own) and own.began <= earliest
    invariant every skipped: Moment, point: Point {
      if is_valid(state) and moment <= skipped < earliest { not was_at(state, point, skipped) }
    }

    // A timeline's last append may share its time with later promotions.
    if state.timelines.get(id + 1) is some(next) and next.began <= earliest {
      id += 1
      continue
    }

    (position, since) = next_dated_position(state, id, earliest)
    point = Point { timeline: id, position }
    prove if is_valid(state) { was_in_use(state, id, earliest) }
    if since <= earliest { return point }

    check_written_by(state, point, earliest)
    proof if is_valid(state) { no_moment_is_known_until(state, point, earliest, since) }
    earliest = since
  }
}

// Confirms that the index missed no chunk before a point, which a proof can't know.
fn check_written_by(state: State, point: Point, moment: Moment) {
  claim if is_valid(state) { was_written_by(state, point, moment) }

  last = Position.of(point.position - 1) else return
  (_, chunk) =
    last_chunk_in(state, Stretch { timeline: point.timeline, first: 0, last }) else return
  if chunk.written > moment { panic("the index gives the first later chunk") }
}

// Returns none for a moment before the first promotion.
fn timeline_at(state: State, moment: Moment) -> TimelineId? {
  claim every id: TimelineId { (result == id) == was_in_use(state, id, moment) }

  for row in state.timelines.all().reversed() {
    invariant every id: TimelineId {
      if state.timelines.row(id) is some(timeline) and timeline.began <= moment {
        _rest.rows_left().has(id)
      }
    }

    if row.value().began <= moment { return row.key() }
  }

  none
}

// Returns none if the chunk that would tell is gone.
pub fn position_at(state: State, id: TimelineId, moment: Moment) -> Position? {
  (position, since) = next_dated_position(state, id, moment)
  if since <= moment { position } else { none }
}

// Returns the start of a timeline's first stored chunk from after a moment, or else its end, and
// when the log reached there.
fn next_dated_position(state: State, id: TimelineId, moment: Moment) -> (Position, Moment) {
  claim if succeeds {
    was_reached_at(state, Point { timeline: id, position: result.0 }, result.1)
  }

  timeline = state.timeline(id)
  if timeline.latest <= moment { return (timeline.end, timeline.latest) }

  var later = state.chunks.all_by(it => it.written).under(id).after((id, moment))
  row = later.next() else return (timeline.end, timeline.latest)
  next = row.value()

  // A proof doesn't know which rows an index on disk gives.
  if row.key().0 != id or next.written <= moment { panic("the index gives a later chunk") }
  (row.key().1, next.previous)
}

// The moments that belong to a timeline. It has none if the next one began at the same time.
pub fn period_in_use(state: State, id: TimelineId) -> Period? {
  claim succeeds == (state.timelines.row(id) is not none)
  claim if succeeds and is_valid(state) {
    every moment: Moment {
      (result is some(period) and period.has(moment))
        == (moment < end_of_time and was_in_use(state, id, moment))
    }
  }

  periods.between(state.timeline(id).began, state.timelines.get(id + 1)?.began else end_of_time)
}

pub spec fn was_in(state: State, stretch: Stretch, moment: Moment) -> Bool {
  any point: Point { stretch.has(point) and was_at(state, point, moment) }
}

// Returns the moments that mean a position in a stretch, which has to have no trimmed byte in it.
// It reads at most the first and the last of the appends that start there.
pub fn period_at(state: State, stretch: Stretch) -> Period? {
  claim if is_valid(state) and state.has_all_of(stretch) {
    succeeds and every moment: Moment {
      (result is some(period) and period.has(moment))
        == (moment < end_of_time and was_in(state, stretch, moment))
    }
  }

  timeline = state.timeline(stretch.timeline)
  in_use = try period_in_use(state, stretch.timeline)
  is_at_end = stretch.last == timeline.end
  spec is_sound = is_valid(state) and state.has_all_of(stretch)
  if is_at_end and stretch.first == timeline.start {
    prove every moment: Moment {
      if is_sound and in_use.has(moment) { was_in(state, stretch, moment) }
    } by {
      a_whole_timeline_has_every_moment(state, stretch, moment)
    }

    return in_use
  }

  (start, first) = first_chunk_in(state, stretch) else {
    prove every moment: Moment {
      if is_sound and is_at_end and in_use.has(moment) and timeline.latest <= moment {
        was_at(state, stretch.last_point(), moment)
      }
    }

    return if is_at_end { periods.between(timeline.latest, in_use.to) } else { none }
  }

  (end, to) = if is_at_end {
    (timeline.end, in_use.to)
  } else {
    (last_start, last) = last_chunk_in(state, stretch) else panic("the first chunk is there")
    (last_start, last.written)
  }

  prove every moment: Moment {
    if is_sound and first.previous <= moment < to { was_in(state, stretch, moment) }
  } by {
    appends_leave_no_moment_out(
      state,
      Point { timeline: stretch.timeline, position: start },
      end,
      moment,
    )
  }

  periods.between(first.previous, to)
}

fn first_chunk_in(state: State, stretch: Stretch) -> (Position, Chunk)? {
  claim if result is some((start, chunk)) { starts_in(state, stretch, start, chunk) }
  claim every position in stretch.first..=stretch.last {
    if state.chunks.row((stretch.timeline, position)) is not none {
      result is some((start, _)) and start <= position
    }
  }

  [((_, start), chunk)] = chunks_in(state, stretch).limit(1).to_list() else return none
  (start, chunk)
}

fn last_chunk_in(state: State, stretch: Stretch) -> (Position, Chunk)? {
  claim if result is some((start, chunk)) { starts_in(state, stretch, start, chunk) }
  claim every position in stretch.first..=stretch.last {
    if state.chunks.row((stretch.timeline, position)) is not none {
      result is some((start, _)) and start >= position
    }
  }

  [((_, start), chunk)] = chunks_in(state, stretch).reversed().limit(1).to_list() else return none
  (start, chunk)
}

spec fn starts_in(state: State, stretch: Stretch, start: Position, chunk: Chunk) -> Bool {
  stretch.first <= start <= stretch.last and state.chunks.row((stretch.timeline, start)) == chunk
}

inline fn chunks_in(state: State, stretch: Stretch) -> store.Iter<ChunkKey, Chunk, store.OnDisk> {
  state.chunks.all()
    .from((stretch.timeline, stretch.first))
    .through((stretch.timeline, stretch.last))
}
