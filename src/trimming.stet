// Trimming has two stages. `trim` records the gaps in one change, and from then on nothing reads or
// plans through them. `sweep` then frees their chunks, a batch at a time. The modules in trimming/
// work out which log has to stay.
part proofs/trimming

import ./holds
import ./moments
import ./periods { Period }
import ./pieces { has_byte }
import ./plans { Backup, leads_to, Name }
import ./positions { Piece, Point, Position, TimelineId }
import ./restorable { can_restore, has_log }
import ./state { Chunk, ChunkKey, State }
import ./tree { Tree }
import ./trimming/held_log { held_stretches }
import ./trimming/retention
import ./validity { has_ordered_timelines, is_valid }
import ./ways { is_on_its_way }

// A sweep stops at either limit, since appends wait for it.
const max_sweep_size = 8 << 20
const max_chunks_per_sweep = 1024

// Each sweep waits for the disk, so one for every gap would take too long when there are thousands.
pub const max_gaps_per_sweep = 32

// Gives up the log from before a cutoff, except what a standby needs, and what's needed to restore
// a protected point, a held moment or any moment from the cutoff on. Returns how many bytes that
// was.
pub fn trim(edit state: State, cutoff: Moment, now: Moment) -> Int {
  // **Protection.** No byte of a protected point's plan is trimmed.
  claim every (_, plan) in (old state).protected.entries() { keeps(old state, state, plan.pieces) }
  claim only_adds_gaps(old state, state)

  // **Cutoff.** Each moment from the cutoff on that could be restored still can be.
  claim if is_valid(old state) {
    tree = (old state).tree()
    every moment: Moment, point: Point {
      if moment >= cutoff and moments.was_at(old state, point, moment) {
        moments.was_at(state, point, moment) and spares(old state, state, tree, point)
      }
    }
  }

  // **Standbys.** No byte that a standby lacks is trimmed, and each point on its way that could be
  // restored still can be.
  claim if is_valid(old state) {
    tree = (old state).tree()
    every (_, report) in (old state).standbys.entries() {
      leaves_room(old state, state, tree, report)
    }
  }

  // **Holds.** Each held moment that could be restored still can be.
  claim if is_valid(old state) { holds.are_honored(old state, state, (old state).tree()) }

  spec before = state
  moments.check_not_future(cutoff, now)
  horizon = moments.first_known_point(state, cutoff) else return 0
  tree = state.tree()
  backups = state.catalog()
  needed = needed_log(state, tree, backups, horizon)
  size = trim_before(edit state, horizon, needed)

  proof if is_valid(before) {
    keeping_the_recent_log_is_enough(before, state, tree, backups, needed, horizon)
    keeping_the_held_log_is_enough(before, state, tree, backups, needed)
  }

  prove every (_, report) in before.standbys.entries() {
    if is_valid(before) { leaves_room(before, state, tree, report) }
  } by {
    keeping_a_standbys_log_is_enough(before, state, tree, backups, needed, report)
  }

  size
}

spec fn leaves_room(before: State, after: State, tree: Tree, report: Point) -> Bool {
  (every position: Position {
    if tree.is_missed(report, position) {
      owner = tree.owner(tree.timelines.size, position)
      if after.is_trimmed(owner, position) { before.is_trimmed(owner, position) }
    }
  })
    and every point: Point {
      if is_on_its_way(tree, report, point) and can_restore(before, tree, point) {
        can_restore(after, tree, point)
      }
    }
}

// Whether a point can still be restored if it could be before, and keeps the byte after it. That
// byte holds its chunk on disk, so that a sweep leaves the point to be found by its time.
spec fn spares(before: State, after: State, tree: Tree, point: Point) -> Bool {
  after.is_trimmed(point.timeline, point.position)
      == before.is_trimmed(point.timeline, point.position)
    and if can_restore(before, tree, point) { can_restore(after, tree, point) }
}

// Whether a change trims none of these pieces' bytes.
spec fn keeps(before: State, after: State, needed: [Piece]) -> Bool {
  every timeline: TimelineId, position: Position {
    if has_byte(needed, timeline, position) and after.is_trimmed(timeline, position) {
      before.is_trimmed(timeline, position)
    }
  }
}

// Whether a change trims nothing that was written from the horizon on.
spec fn keeps_from(before: State, after: State, horizon: Point) -> Bool {
  every timeline: TimelineId, position: Position {
    if not horizon.follows(timeline, position) and after.is_trimmed(timeline, position) {
      before.is_trimmed(timeline, position)
    }
  }
}

spec fn only_adds_gaps(before: State, after: State) -> Bool {
  identical(after, State { ..before, gaps: after.gaps })
    and after.gaps.has_same_origin(before.gaps)
    and every timeline: TimelineId, position: Position {
      if before.is_trimmed(timeline, position) { after.is_trimmed(timeline, position) }
    }
}

// Returns the log from before the horizon that a trim has to keep.
fn needed_log(state: State, tree: Tree, backups: [Backup], horizon: Point) -> List<Piece> {
  claim if succeeds {
    every (_, plan) in state.protected.entries() {
      every piece in plan.pieces { result.has(piece) }
    }
  }

  claim if succeeds { has_recent_restores(result, tree, backups, horizon) }
  claim if succeeds {
    every (_, report) in state.standbys.entries() {
      retention.has_missed_log(result, tree, report)
        and retention.has_restores(result, tree, backups, report)
    }
  }

  claim if succeeds and is_valid(state) and state.has_tree(tree) {
    has_held_restores(result, state, tree, backups)
  }

  since_cutoff = retention.needed_from(tree, backups, horizon)
  for_standbys = retention.needed_by_standbys(tree, backups, state.standbys.all().values())
  for_holds = needed_by_holds(state, tree, backups)
  needed_by_protected_points(state) + since_cutoff + for_standbys + for_holds
}

// Lists each piece once, since long plans have nearly all of theirs in common.
fn needed_by_protected_points(state: State) -> List<Piece> {
  claim every (_, plan) in state.protected.entries() {
    every piece in plan.pieces { result.has(piece) }
  }

  var needed = Set<Piece>()
  for row in state.protected.all() {
    invariant every name: Name {
      if state.protected.row(name) is some(earlier) and not _rest.rows_left().has(name) {
        every piece in earlier.pieces { needed.has(piece) }
      }
    }

    plan = row.value()
    needed.extend(plan.pieces)

    // The chunk after a target records when the database was there, so a plan by time needs it too.
    if byte_after(plan.target) is some(byte) { needed.add(byte) }
  }

  needed.into_list()
}

fn needed_by_holds(state: State, tree: Tree, backups: [Backup]) -> List<Piece> {
  claim if succeeds and is_valid(state) and state.has_tree(tree) {
    has_held_restores(result, state, tree, backups)
  }

  held = held_stretches(state)
  replays = retention.needed_by_stretches(tree, backups, held)
  prove if is_valid(state) and state.has_tree(tree) {
    has_held_restores(replays, state, tree, backups)
  }

  replays + held.filter_map(stretch => byte_after(stretch.last_point()))
}

fn byte_after(point: Point) -> Piece? {
  Piece {
    timeline: point.timeline,
    start: point.position,
    end: try Position.of(point.position + 1),
  }
}

fn trim_before(edit state: State, horizon: Point, needed: [Piece]) -> Int {
  claim keeps(old state, state, needed) and keeps_from(old state, state, horizon)
  claim only_adds_gaps(old state, state)

  claim if has_ordered_timelines(old state) and horizon.timeline <= old state.newest() { succeeds }

  needed_on = needed.group_by(piece => piece.timeline)
  var trimmed_size = 0
  for id in 1..=horizon.timeline {
    invariant keeps(old state, state, needed) and keeps_from(old state, state, horizon)

    timeline = state.timeline(id)
    old_end = if id == horizon.timeline { horizon.position } else { timeline.end }
    if old_end == timeline.start { continue }

    earlier_gaps = state.gaps_in(id)
    old_log = Piece { timeline: id, start: timeline.start, end: old_end }
    unneeded = pieces.subtract(old_log, needed_on.get(id) else [])
    gaps = pieces.merge(pieces.every_position(id), earlier_gaps + unneeded)
    if gaps != earlier_gaps {
      trimmed_size += pieces.total_size(gaps) - pieces.total_size(earlier_gaps)
      state.gaps.put(id, gaps)
    }
  }

  trimmed_size
}

// Removes some of the chunks that lie wholly in these gaps. Returns false once no more can go.
pub fn sweep(edit state: State, gaps: [Piece]) -> Bool {
  claim identical(state, State { ..old state, chunks: state.chunks })
  claim state.chunks.has_same_origin((old state).chunks)

  // It never adds or edits a chunk.
  claim every key: ChunkKey {
    state.chunks.row(key) is none or identical(state.chunks.row(key), (old state).chunks.row(key))
  }

  // It leaves the chunk that follows a protected point, which is how that's found by its time.
  claim every (_, plan) in state.protected.entries() {
    key = (plan.target.timeline, plan.target.position)
    identical(state.chunks.row(key), (old state).chunks.row(key))
  }

  // It leaves each chunk that dates a held moment, for the same reason.
  claim every tree: Tree { holds.are_honored(old state, state, tree) }
  claim every key: ChunkKey {
    if dates_a_held_moment(old state, key) {
      identical(state.chunks.row(key), (old state).chunks.row(key))
    }
  }

  spec before = state
  batch = chunks_to_free(state, gaps)
  for key in batch { state.chunks.remove(key) }

  proof keeping_the_held_chunks_is_enough(before, state)
  not batch.is_empty()
}

fn chunks_to_free(state: State, gaps: [Piece]) -> List<ChunkKey> {
  claim every key in result { is_spare(state, key) }

  held = holds.held_periods(state)
  var batch = List<ChunkKey>(), batch_size = 0
  for gap in gaps {
    invariant every key in batch { is_spare(state, key) }

    for row in state.chunks.all().from((gap.timeline, gap.start)).before((gap.timeline, gap.end)) {
      invariant every key in batch { is_spare(state, key) }

      if state.protected.count_by(it => it.target, row.key()) > 0 { continue }
      chunk = row.value()
      if row.key().1 + chunk.bytes.size > gap.end { break }
      if dates_any(chunk, held) { continue }
      batch.push(row.key())
      batch_size += chunk.bytes.size
      if batch_size >= max_sweep_size or batch.size >= max_chunks_per_sweep { return batch }
    }
  }

  batch
}

// Whether a chunk is what shows where the database was at some moment of these periods.
fn dates_any(chunk: Chunk, held: [Period]) -> Bool {
  dated = periods.between(chunk.previous, chunk.written) else return false
  periods.overlaps(dated, held)
}

spec fn is_spare(state: State, key: ChunkKey) -> Bool {
  no_point_is_at(state, key) and not dates_a_held_moment(state, key)
}

spec fn dates_a_held_moment(state: State, key: ChunkKey) -> Bool {
  state.chunks.row(key) is some(chunk) and any moment: Moment {
    chunk.previous <= moment < chunk.written and holds.is_held(state, moment)
  }
}

spec fn no_point_is_at(state: State, key: ChunkKey) -> Bool {
  every (_, plan) in state.protected.entries() {
    (plan.target.timeline, plan.target.position) != key
  }
}
