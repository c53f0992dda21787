// The stored data, and the rules that every change to it has to follow.
import server/saved_state
import server/store
import ./positions { TimelineId }
import ./refusal { Refusal }
import ./tree { Timeline }

pub data State { timelines: store.Table<TimelineId, Timeline> = store.Table() }

pub State is store.Tables

pub const database = saved_state.Database<State>.new()

pub State is saved_state.Stored {
  fn rules(before: State, after: State, edit tx: saved_state.Tx) {
    forks_are_fixed = after.timelines.all_old_rows(before.timelines, _ => false)
    tx.guard_rule("a timeline is never removed or moved", forks_are_fixed)
  }
}

// The number of the timeline that's being written, or 0 before the first promotion.
pub fn State.newest(self) -> Size { @timelines.size() }

pub fn State.timeline(self, id: TimelineId) -> Timeline {
  @timelines.get(id) else fail Refusal.missing
}
