// The longer proofs about moments.
part of moments

// ## Why two appends are enough to date a stretch

// The appends in a stretch follow each other with no time between them, so one of them has any
// moment from the first one's on. `last` is the timeline's end, or an append after that moment.
proof fn appends_leave_no_moment_out(state: State, start: Point, last: Position, moment: Moment) {
  require is_valid(state), was_in_use(state, start.timeline, moment), start.position <= last
  require state.chunks.row((start.timeline, start.position)) is some(chunk)
    and chunk.previous <= moment
  require state.timelines.row(start.timeline)?.end == last
    or (state.chunks.row((start.timeline, last)) is some(later) and moment < later.written)
  require every position in start.position..last { not state.is_trimmed(start.timeline, position) }

  claim any point: Point {
    point.timeline == start.timeline
      and start.position <= point.position <= last
      and was_at(state, point, moment)
  }

  decreases last - start.position

  if state.chunks.row((start.timeline, start.position)) is some(chunk) {
    next = Point { ..start, position: start.position + chunk.bytes.size }
    if moment < chunk.written {
      // This append is the first that's later than the moment.
      prove was_at(state, start, moment)
    } else if state.timelines.row(start.timeline)?.end == next.position {
      // Nothing more was written to this timeline.
      prove was_at(state, next, moment)
    } else {
      // The next append is still stored, and its times begin where this one's end.
      prove next.position == last or state.is_readable(next.timeline, next.position)
      appends_leave_no_moment_out(state, next, last, moment)
    }
  }
}

proof fn a_whole_timeline_has_every_moment(state: State, stretch: Stretch, moment: Moment) {
  require is_valid(state), state.has_all_of(stretch), was_in_use(state, stretch.timeline, moment)
  require state.timelines.row(stretch.timeline) is some(timeline)
    and (stretch.first, stretch.last) == (timeline.start, timeline.end)

  claim was_in(state, stretch, moment)

  if stretch.first < stretch.last {
    appends_leave_no_moment_out(state, stretch.first_point(), stretch.last, moment)
  }
}

// ## Why a cutoff that moves on passes no known moment

// Whether what's stored shows that the log reached a point at just that moment.
spec fn was_reached_at(state: State, point: Point, moment: Moment) -> Bool {
  timeline = state.timelines.row(point.timeline) else return false
  (point.position, moment) == (timeline.end, timeline.latest)
    or state.chunks.row((point.timeline, point.position))?.previous == moment
}

// Whether each chunk that's stored before a point on its timeline was written by a moment.
spec fn was_written_by(state: State, point: Point, moment: Moment) -> Bool {
  every start in 0..point.position {
    if state.chunks.row((point.timeline, start)) is some(chunk) { chunk.written <= moment }
  }
}

proof fn no_moment_is_known_until(state: State, next: Point, from: Moment, reached: Moment) {
  require is_valid(state), was_in_use(state, next.timeline, from)
  require was_written_by(state, next, from), was_reached_at(state, next, reached)

  claim every moment: Moment, point: Point {
    if from <= moment < reached { not was_at(state, point, moment) }
  }
}
