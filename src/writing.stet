// What a primary does: it starts a timeline, and adds to it.
import ./moments
import ./positions { Point, Position, TimelineId }
import ./refusal { Refusal }
import ./state { Chunk, State }
import ./tree { Timeline }

const max_timelines = 10_000

// The server names its new timeline, so one that has missed a failover can't undo it by accident.
pub data Promotion { timeline: TimelineId, parent: TimelineId?, start: Position, began: Moment }

// Starts a timeline, which ends all writing to the earlier ones. If the reply is lost, the server
// can send the same promotion again.
pub fn promote(edit state: State, writer: Str, promotion: Promotion, now: Moment) {
  claim leaves_the_past_alone(old state, state, promotion.began)
  claim identical(state, State {
    ..old state,
    timelines: state.timelines,
    standbys: state.standbys,
  })

  // It ends its own server's report, and no other. A repeat or a refusal changes nothing.
  claim if succeeds and promotion.timeline != old state.newest() {
    state.standbys.row(writer) is none
      and state.standbys.differs_only_at((old state).standbys, writer)
  } else {
    identical(state, old state)
  }

  // The newest timeline is then the one that was asked for.
  claim if succeeds {
    promotion.timeline == state.newest()
      and state.timelines.row(promotion.timeline) is some(saved)
      and (saved.parent, saved.start, saved.began)
        == (promotion.parent, promotion.start, promotion.began)
      and saved.writer == writer
  }

  Promotion { timeline: id, parent, start, began } = promotion
  timeline = Timeline { parent, start, end: start, writer, began, latest: began }
  if id == state.newest() and state.timeline(id).has_same_promotion(timeline) { return }

  if id != state.newest() + 1 { fail Refusal.stale(state.newest()) }
  if id > max_timelines { fail Refusal.full }
  match parent {
    some(parent_id) => state.timeline(parent_id).check_reaches(start)
    none => if id != 1 { fail Refusal.missing }
  }

  check_time(state, began, now)
  state.timelines.insert(id, timeline)
  state.standbys.remove(writer)
}

// Adds bytes to the newest timeline, and returns the position after them. If the reply is lost, the
// server can send the same append again.
pub fn append(
  edit state: State,
  writer: Str,
  at: Point,
  written: Moment,
  bytes: [u8],
  now: Moment,
) -> Position {
  require not bytes.is_empty()

  // **Fencing.** Only the server that was promoted last is ever told that its bytes are safe.
  claim if succeeds {
    at.timeline == old state.newest() and (old state).timelines.row(at.timeline)?.writer == writer
  }

  // What's acknowledged is what's stored, even for a repeat.
  claim if succeeds {
    result == at.position + bytes.size
      and state.chunks.row((at.timeline, at.position)) is some(stored)
      and stored.bytes == bytes
  }

  // New bytes are dated as the primary said, and a repeat changes nothing.
  claim if succeeds and (old state).timelines.row(at.timeline)?.end == at.position {
    state.chunks.row((at.timeline, at.position))?.written == written
      and state.timelines.row(at.timeline)?.latest == written
  } else {
    identical(state, old state)
  }

  claim leaves_the_past_alone(old state, state, written)
  claim identical(state, State { ..old state, timelines: state.timelines, chunks: state.chunks })

  timeline = state.timeline(at.timeline)
  if at.timeline != state.newest() or timeline.writer != writer {
    fail Refusal.deposed(state.newest())
  }

  key = (at.timeline, at.position)
  end = Position.of(at.position + bytes.size) else fail Refusal.full
  if at.position != timeline.end {
    if state.chunks.get(key) is some(stored) and stored.bytes == bytes { return end }
    fail Refusal.expected(timeline.end)
  }

  check_time(state, written, now)
  state.chunks.insert(key, Chunk { previous: timeline.latest, written, bytes })
  state.timelines.put(at.timeline, Timeline { ..timeline, end, latest: written })
  end
}

// Whether a write changed nothing if it was dated at a settled moment, and unsettled no moment.
spec fn leaves_the_past_alone(before: State, after: State, dated: Moment) -> Bool {
  if before.is_settled(dated) { return identical(after, before) }
  every moment: Moment {
    if before.is_settled(moment) { after.is_settled(moment) }
  }
}

fn check_time(state: State, moment: Moment, now: Moment) {
  if state.newest() > 0 {
    latest = state.latest()
    if moment < latest { fail Refusal.backdated(latest) }

    // If the follower's clock is set back, this may be the only time left that a primary can use.
    if moment == latest { return }
  }

  moments.check_not_future(moment, now)
}
