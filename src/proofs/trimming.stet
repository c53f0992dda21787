// Why a point that keeps its replay can still be restored.
part of trimming

// Whether these are a state's backups, and none starts before the log does.
spec fn is_the_catalog(backups: [Backup], state: State, tree: Tree) -> Bool {
  identical(backups, state.listed_backups()) and every backup in backups {
    tree.timelines.first() is some(first) and first.start <= backup.start
  }
}

// If a point only loses bytes that it can skip, its nearest backup still restores it.
proof fn keeping_a_replay_is_enough(
  before: State,
  after: State,
  tree: Tree,
  backups: [Backup],
  point: Point,
) {
  require identical(after.backups, before.backups)
  require is_the_catalog(backups, before, tree)
  require every position in 0..point.position {
    owner = tree.owner(point.timeline, position)
    if after.is_trimmed(owner, position) {
      before.is_trimmed(owner, position) or retention.can_skip(tree, backups, point, position)
    }
  }

  claim if can_restore(before, tree, point) { can_restore(after, tree, point) }

  if nearest(tree, backups, point) is some(backup) and can_restore(before, tree, point) {
    prove has_log(after, tree, backup.start, point)
  }
}

// Whether `needed` has the old log that a restore to the horizon, or to a later point, can't skip.
spec fn has_recent_restores(
  needed: [Piece],
  tree: Tree,
  backups: [Backup],
  horizon: Point,
) -> Bool {
  every point: Point {
    if tree.has(point) and not horizon.follows(point.timeline, point.position) {
      retention.has_replay(needed, tree, backups, horizon, point)
    }
  }
}

proof fn keeping_the_recent_log_is_enough(
  before: State,
  after: State,
  tree: Tree,
  backups: [Backup],
  needed: [Piece],
  horizon: Point,
) {
  require only_adds_gaps(before, after)
  require is_the_catalog(backups, before, tree)
  require keeps(before, after, needed), keeps_from(before, after, horizon)
  require has_recent_restores(needed, tree, backups, horizon)

  claim every point: Point {
    if tree.has(point) and not horizon.follows(point.timeline, point.position) {
      spares(before, after, tree, point)
    }
  }

  prove every point: Point {
    if tree.has(point) and not horizon.follows(point.timeline, point.position) {
      spares(before, after, tree, point)
    }
  } by {
    keeping_a_replay_is_enough(before, after, tree, backups, point)
  }
}

proof fn keeping_a_standbys_log_is_enough(
  before: State,
  after: State,
  tree: Tree,
  backups: [Backup],
  needed: [Piece],
  report: Point,
) {
  require identical(after.backups, before.backups)
  require is_the_catalog(backups, before, tree)
  require keeps(before, after, needed)
  require retention.has_missed_log(needed, tree, report)
  require retention.has_restores(needed, tree, backups, report)

  claim leaves_room(before, after, tree, report)

  prove every point: Point {
    if is_on_its_way(tree, report, point) and can_restore(before, tree, point) {
      can_restore(after, tree, point)
    }
  } by {
    keeping_a_replay_is_enough(before, after, tree, backups, point)
  }
}

// Whether `needed` has each byte that a restore to a held moment can't skip.
spec fn has_held_restores(needed: [Piece], state: State, tree: Tree, backups: [Backup]) -> Bool {
  every moment: Moment, point: Point, position: Position {
    if holds.is_held(state, moment)
        and moments.was_at(state, point, moment)
        and position < point.position {
      has_byte(needed, tree.owner(point.timeline, position), position)
        or retention.can_skip(tree, backups, point, position)
    }
  }
}

proof fn keeping_the_held_log_is_enough(
  before: State,
  after: State,
  tree: Tree,
  backups: [Backup],
  needed: [Piece],
) {
  require identical(after, State { ..before, gaps: after.gaps })
  require is_the_catalog(backups, before, tree)
  require keeps(before, after, needed), has_held_restores(needed, before, tree, backups)

  claim holds.are_honored(before, after, tree)

  prove every moment: Moment, point: Point {
    if holds.is_held(before, moment)
        and moments.was_at(before, point, moment)
        and can_restore(before, tree, point) {
      moments.was_at(after, point, moment) and can_restore(after, tree, point)
    }
  } by {
    keeping_a_replay_is_enough(before, after, tree, backups, point)
  }
}

proof fn keeping_the_held_chunks_is_enough(before: State, after: State) {
  require identical(after, State { ..before, chunks: after.chunks })
  require every key: ChunkKey {
    if dates_a_held_moment(before, key) { identical(after.chunks.row(key), before.chunks.row(key)) }
  }

  claim every tree: Tree { holds.are_honored(before, after, tree) }
}

spec fn nearest(tree: Tree, backups: [Backup], point: Point) -> Backup? {
  claim if result is some(found) { backups.has(found) and leads_to(tree, found, point) }
  claim every backup in backups {
    if leads_to(tree, backup, point) { result is some(found) and found.start >= backup.start }
  }

  last = backups.last() else return none
  earlier = nearest(tree, backups[..backups.size - 1], point)
  if not leads_to(tree, last, point) { return earlier }
  if earlier is some(found) and found.start > last.start { found } else { last }
}
