// Relates times to positions. Every promotion and append carries the primary's time, and those
// never go back, so each moment belongs to one timeline and one position on it.
import ./positions { Point, Position, TimelineId }
import ./refusal { Refusal }
import ./state { State }

const max_clock_skew = 5m

// One append with a mistaken year would make all later ones look backdated, and one such cutoff
// would trim nearly everything.
pub fn check_not_future(moment: Moment, now: Moment) {
  if moment > now + max_clock_skew { fail Refusal.future(now) }
}

// Until something later is recorded, log that's still on its way can move a moment's position.
pub fn check_settled(state: State, moment: Moment) {
  claim succeeds == state.is_settled(moment)

  if state.newest() == 0 { fail Refusal.missing }
  latest = state.timeline(state.newest()).latest
  if moment >= latest { fail Refusal.pending(latest) }
}

// Returns where the database was at a moment, even if that branch was later abandoned.
pub fn point_at(state: State, moment: Moment) -> Point {
  timeline = timeline_at(state, moment) else fail Refusal.missing
  position = position_at(state, timeline, moment) else fail Refusal.trimmed
  Point { timeline, position }
}

// Like `point_at`, but for a moment that has been trimmed, it returns the start of its timeline.
pub fn point_at_or_before(state: State, moment: Moment) -> Point? {
  timeline = try timeline_at(state, moment)
  position = position_at(state, timeline, moment) else state.timeline(timeline).start
  Point { timeline, position }
}

// Returns none for a moment before the first promotion.
fn timeline_at(state: State, moment: Moment) -> TimelineId? {
  for row in state.timelines.all().reversed() {
    if row.value().began <= moment { return row.key() }
  }

  none
}

// Returns none if the chunk that would tell is gone.
fn position_at(state: State, id: TimelineId, moment: Moment) -> Position? {
  timeline = state.timeline(id)
  if timeline.latest <= moment { return timeline.end }

  var later = state.chunks.all_by(it => it.written).under(id).after((id, moment))
  next = try later.next()
  if next.value().previous <= moment { next.key().1 } else { none }
}
