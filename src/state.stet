// The stored data, and the rules that every change to it has to follow.
import server/saved_state
import server/store
import ./plans { Backup, Name, Plan }
import ./positions { Position, TimelineId }
import ./refusal { Refusal }
import ./tree { Timeline, Tree }

// What one append added. From `previous` until `written`, the log ended just before these bytes.
pub data Chunk { previous: Moment, written: Moment, bytes: List<u8> }

// A chunk is found by its timeline and its first position.
pub type ChunkKey = (TimelineId, Position)

pub data ChunkIndexes { written: store.Index<(TimelineId, Moment)> }

pub ChunkIndexes is store.Indexes<ChunkKey, Chunk> {
  fn add_keys(edit self, key: ChunkKey, chunk: Chunk) { @written.add((key.0, chunk.written)) }
}

pub const max_chunk_size = 1 << 20
pub type ChunkSize = Int where 1 <= it <= max_chunk_size

pub data State {
  timelines: store.Table<TimelineId, Timeline> = store.Table(),
  chunks: store.Table<ChunkKey, Chunk, store.OnDisk, ChunkIndexes> = store.Table(),
  backups: store.Table<Name, Backup> = store.Table(),
  // Each protected restore point keeps the plan that it had when it was protected.
  protected: store.Table<Name, Plan> = store.Table(),
}

pub State is store.Tables

pub const database = saved_state.Database<State>.new()

pub State is saved_state.Stored {
  fn rules(before: State, after: State, edit tx: saved_state.Tx) {
    only_newest_grows = after.timelines.all_changes(before.timelines, (id, earlier, later) => {
      now = later else return false
      was = earlier else return true
      id == before.newest() and now.end >= was.end and now.has_same_promotion(was)
    })

    kept_only_newest_grows =
      tx.keeps_rule("only the newest timeline changes, by growing", only_newest_grows)
    proved require kept_only_newest_grows

    never_overwritten = after.chunks.all_changes(before.chunks, ((id, start), earlier, later) => {
      chunk = later else return false
      earlier is none
        and before.timelines.get(id)?.end == start
        and after.timelines.get(id)?.end == start + chunk.bytes.size
    })

    kept_never_overwritten =
      tx.keeps_rule("bytes are only written at their timeline's end", never_overwritten)
    proved require kept_never_overwritten

    backups_are_kept = after.backups.all_old_rows(before.backups, backup => {
      after.protected.all().values().all(plan => plan.backup != backup)
    })

    tx.guard_rule("a protected point keeps its backup", backups_are_kept)
  }
}

// The number of the timeline that's being written, or 0 before the first promotion.
pub fn State.newest(self) -> Size { @timelines.size() }

pub fn State.timeline(self, id: TimelineId) -> Timeline {
  @timelines.get(id) else fail Refusal.missing
}

pub fn State.tree(self) -> Tree { Tree { timelines: @timelines.all().values() } }
