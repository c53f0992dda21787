// What a primary does: it starts a timeline, and adds to it.
import ./positions { Position, TimelineId }
import ./refusal { Refusal }
import ./state { State }
import ./tree { Timeline }

const max_timelines = 10_000

// The server names its new timeline, so one that has missed a failover can't undo it by accident.
pub data Promotion { timeline: TimelineId, parent: TimelineId?, start: Position }

// Starts a timeline, which ends all writing to the earlier ones. If the reply is lost, the server
// can send the same promotion again.
pub fn promote(edit state: State, writer: Str, promotion: Promotion) {
  if is_repeat(state, writer, promotion) { return }

  Promotion { timeline: id, parent, start } = promotion
  if id != state.newest() + 1 { fail Refusal.stale(state.newest()) }
  if id > max_timelines { fail Refusal.full }
  match parent {
    some(parent_id) => state.timeline(parent_id).check_reaches(start)
    none => if id != 1 { fail Refusal.missing }
  }

  state.timelines.insert(id, Timeline { parent, start, end: start, writer })
}

fn is_repeat(state: State, writer: Str, promotion: Promotion) -> Bool {
  timeline = state.timelines.get(promotion.timeline) else return false
  promotion.timeline == state.newest()
    and timeline.writer == writer
    and timeline.parent == promotion.parent
    and timeline.start == promotion.start
}
