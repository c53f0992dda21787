// The stored data, and the rules that every change to it has to follow.
import server/saved_state
import server/store
import ./holds { Hold }
import ./moments
import ./pieces
import ./plans { Backup, Name, Plan }
import ./positions { Piece, Point, Position, Stretch, TimelineId }
import ./refusal { Refusal }
import ./tree { Timeline, Tree }
import ./validity { has_ordered_timelines, is_valid }

// What one append added. From `previous` until `written`, the log ended just before these bytes.
pub data Chunk { previous: Moment, written: Moment, bytes: List<u8> }

// A chunk is found by its timeline and its first position.
pub type ChunkKey = (TimelineId, Position)

pub data ChunkIndexes { written: store.Index<(TimelineId, Moment)> }

pub ChunkIndexes is store.Indexes<ChunkKey, Chunk> {
  fn add_keys(edit self, key: ChunkKey, chunk: Chunk) { @written.add((key.0, chunk.written)) }
}

pub data PlanIndexes { target: store.Index<ChunkKey> }

pub PlanIndexes is store.Indexes<Name, Plan> {
  fn add_keys(edit self, _name: Name, plan: Plan) {
    @target.add((plan.target.timeline, plan.target.position))
  }
}

pub const max_chunk_size = 512 << 10  // A row of over 1 MB holds up the store.
pub type ChunkSize = Int where 1 <= it <= max_chunk_size

pub data State {
  timelines: store.Table<TimelineId, Timeline> = store.Table(),
  chunks: store.Table<ChunkKey, Chunk, store.OnDisk, ChunkIndexes> = store.Table(),
  // The parts of each timeline that have been trimmed. No two of them touch.
  gaps: store.Table<TimelineId, List<Piece>> = store.Table(),
  backups: store.Table<Name, Backup> = store.Table(),
  // Each protected restore point keeps the plan that it had when it was protected.
  protected: store.Table<Name, Plan, store.InMemory, PlanIndexes> = store.Table(),
  // Where each server last said that its own log ends, which may be past its timeline's end.
  standbys: store.Table<Text, Point> = store.Table(),
  // The periods that have to stay restorable.
  holds: store.Table<Name, Hold> = store.Table(),
}

pub State is store.Tables

pub const database = saved_state.Database<State>.new()

pub State is saved_state.Stored {
  fn rules(before: State, after: State, edit tx: saved_state.Tx) {
    only_newest_grows = after.timelines.all_changes(before.timelines, (id, earlier, later) => {
      now = later else return false
      was = earlier else return true
      id == before.newest() and now.end >= was.end and now.has_same_promotion(was)
    })

    kept_only_newest_grows =
      tx.keeps_rule("only the newest timeline changes, by growing", only_newest_grows)
    proved require kept_only_newest_grows

    never_overwritten = after.chunks.all_changes(before.chunks, ((id, start), earlier, later) => {
      chunk = later else return true
      earlier is none
        and before.timelines.get(id)?.end == start
        and after.timelines.get(id)?.end == start + chunk.bytes.size
    })

    kept_never_overwritten =
      tx.keeps_rule("bytes are only written at their timeline's end", never_overwritten)
    proved require kept_never_overwritten

    only_trimmed_are_removed = after.chunks.all_changes(
      before.chunks,
      ((id, start), earlier, _) => {
        chunk = earlier else return true
        after.gaps_in(id).any(
          gap => gap.timeline == id and gap.start <= start and start + chunk.bytes.size <= gap.end
        )
      },
    )
    tx.guard_rule("a chunk stays until all of it has been trimmed", only_trimmed_are_removed)

    gaps_only_grow = after.gaps.all_changes(before.gaps, (id, _, _) => {
      pieces.covers(after.gaps_in(id), before.gaps_in(id), id)
    })

    kept_gaps_only_grow = tx.keeps_rule("a trimmed byte stays trimmed", gaps_only_grow)
    proved require kept_gaps_only_grow

    plans_are_fixed = after.protected.all_changes(before.protected, (_, earlier, later) => {
      earlier is none or later is none
    })

    kept_plans_are_fixed = tx.keeps_rule("a protected point keeps its plan", plans_are_fixed)
    proved require kept_plans_are_fixed

    new_plans_are_usable = after.protected.all_changes(before.protected, (_, _, later) => {
      plan = later else return true
      after.has_log_for(plan) and after.backups.get(plan.backup.name) == plan.backup
    })

    tx.guard_rule("a point is only protected with its log and its backup", new_plans_are_usable)

    gaps_are_unchanged = after.gaps.all_changes(before.gaps, (_, _, _) => false)
    plans_are_whole =
      gaps_are_unchanged or after.protected.all().all(row => after.has_log_for(row.value()))
    tx.guard_rule("a protected point keeps its log", plans_are_whole)

    backups_are_only_added = after.backups.all_old_rows(before.backups, _ => false)
    backups_are_kept = backups_are_only_added or after.protected.all().all(row => {
      after.backups.get(row.value().backup.name) == row.value().backup
    })

    tx.guard_rule("a protected point keeps its backup", backups_are_kept)

    holds_are_fixed = after.holds.all_changes(before.holds, (_, earlier, later) => {
      earlier is none or later is none
    })

    kept_holds_are_fixed = tx.keeps_rule("a hold keeps its period", holds_are_fixed)
    proved require kept_holds_are_fixed

    if not tx.skips_proof {
      proved require if is_valid(before) { moments.keeps_protected_moments(before, after) }

      // A sweep is given its gap from outside the change, so these rely on the guard above.
      proved require if is_valid(before) and only_trimmed_are_removed { is_valid(after) }
      proved require if is_valid(before) and only_trimmed_are_removed {
        moments.keeps_untrimmed_moments(before, after)
      }
    }
  }
}

// The number of the timeline that's being written, or 0 before the first promotion.
pub fn State.newest(self) -> Size { @timelines.size() }

pub fn State.timeline(self, id: TimelineId) -> Timeline {
  @timelines.get(id) else fail Refusal.missing
}

// The time of the last append or promotion. There has to have been one.
pub fn State.latest(self) -> Moment { @timeline(@newest()).latest }

// Whether an append or a promotion with a later time has been recorded. An equal time isn't enough,
// since more log may share it.
pub spec fn State.is_settled(self, moment: Moment) -> Bool {
  @newest() > 0 and @timelines.row(@newest()) is some(timeline) and moment < timeline.latest
}

pub fn State.tree(self) -> Tree {
  claim if has_ordered_timelines(self) { @has_tree(result) }

  proof validity.timelines_are_listed_by_number(self)
  Tree { timelines: @timelines.all().values() }
}

pub spec fn State.has_tree(self, tree: Tree) -> Bool {
  tree.timelines.size == @newest()
    and every id in 1..=@newest() { @timelines.row(id) == tree.timelines[id - 1] }
}

pub fn State.catalog(self) -> List<Backup> { @backups.all().values() }

// The catalog, for use in spec functions.
pub spec fn State.listed_backups(self) -> [Backup] {
  @backups.entries().map(((_, backup)) => backup)
}

pub fn State.gaps_in(self, id: TimelineId) -> List<Piece> { @gaps.get(id) else [] }

pub spec fn State.is_trimmed(self, id: TimelineId, position: Int) -> Bool {
  @gaps.row(id) is some(gaps) and pieces.has_byte(gaps, id, position)
}

// Whether a timeline's byte has been written, and hasn't been trimmed.
pub spec fn State.is_readable(self, id: TimelineId, position: Int) -> Bool {
  @timelines.row(id) is some(timeline)
    and timeline.start <= position < timeline.end
    and not @is_trimmed(id, position)
}

// The byte that a stored chunk has for a position, if it has one.
pub spec fn State.byte_in_chunk(self, key: ChunkKey, position: Int) -> u8? {
  chunk = @chunks.row(key) else return none
  chunk.bytes.get(position - key.1)
}

pub spec fn State.has_stored(self, id: TimelineId, position: Int, byte: u8) -> Bool {
  any start: Position { @byte_in_chunk((id, start), position) == byte }
}

// Whether none of a piece has been trimmed.
pub fn State.is_whole(self, piece: Piece) -> Bool {
  claim result
    == every position in piece.start..piece.end { not @is_trimmed(piece.timeline, position) }

  not pieces.overlaps(piece, @gaps_in(piece.timeline))
}

// Whether all of the log in a stretch was written, and none has been trimmed.
pub spec fn State.has_all_of(self, stretch: Stretch) -> Bool {
  @timelines.row(stretch.timeline) is some(timeline)
    and timeline.start <= stretch.first
    and stretch.last <= timeline.end
    and @is_untrimmed(stretch)
}

pub spec fn State.is_untrimmed(self, stretch: Stretch) -> Bool {
  every position in stretch.first..stretch.last { not @is_trimmed(stretch.timeline, position) }
}

pub fn State.has_log_for(self, plan: Plan) -> Bool { plan.pieces.all(piece => @is_whole(piece)) }
