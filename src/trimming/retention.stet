// Works out which old log the recent points, the standbys and the holds still need. Planning a
// restore to each would take minutes on a large tree, so this makes one pass down it and one up.
part proofs/retention

import ../pieces { has_byte }
import ../plans { Backup, leads_to }
import ../positions { Piece, Point, Position, Stretch, TimelineId }
import ../tree { lines_begin_together, Tree }
import ../ways { is_on_its_way }

// Whether a restore to a point can do without its line's byte at a position, because that comes
// before one of its backups, or before the log began.
pub spec fn can_skip(tree: Tree, backups: [Backup], point: Point, position: Int) -> Bool {
  (tree.timelines.first() is some(first) and position < first.start)
    or any backup in backups { leads_to(tree, backup, point) and position < backup.start }
}

// Whether `needed` has each byte from before the horizon that a restore to the target can't skip.
pub spec fn has_replay(
  needed: [Piece],
  tree: Tree,
  backups: [Backup],
  horizon: Point,
  target: Point,
) -> Bool {
  every position in 0..target.position {
    owner = tree.owner(target.timeline, position)
    if horizon.follows(owner, position) {
      has_byte(needed, owner, position) or can_skip(tree, backups, target, position)
    }
  }
}

// Returns pieces that have all the log before the horizon which is replayed by a restore to the
// horizon, or to any point that was written after it.
pub fn needed_from(tree: Tree, backups: [Backup], horizon: Point) -> List<Piece> {
  require tree.has(horizon)

  claim every target: Point {
    if tree.has(target) and not horizon.follows(target.timeline, target.position) {
      has_replay(result, tree, backups, horizon, target)
    }
  }

  starts = ReplayStarts(tree, backups)

  // For each timeline, how far back the restores that pass through its fork have to go.
  var reach = List.filled_by(tree.timelines.size, index => {
    if index < horizon.timeline { tree.timelines[index].start } else { starts.at_forks[index] }
  })

  var needed = List<Piece>()
  from = starts.of(horizon)
  add_replay(edit needed, edit reach, tree, from, horizon)
  add_ancestors(edit needed, edit reach, tree)

  // A target can skip all that the horizon or its own fork can, and `needed` has the rest of its
  // line.
  proof offered_start_is_safe(starts, tree, backups, horizon, from)
  prove every target: Point {
    if tree.has(target) and not horizon.follows(target.timeline, target.position) {
      has_replay(needed, tree, backups, horizon, target)
    }
  } by {
    has_ancestors_log(needed, reach, tree, target.timeline)
  }

  needed
}

// Whether `needed` has each byte that a standby lacks.
pub spec fn has_missed_log(needed: [Piece], tree: Tree, report: Point) -> Bool {
  every position: Position {
    if tree.is_missed(report, position) {
      has_byte(needed, tree.owner(tree.timelines.size, position), position)
    }
  }
}

// Whether `needed` has each byte that a restore to a point on a standby's way can't skip.
pub spec fn has_restores(needed: [Piece], tree: Tree, backups: [Backup], report: Point) -> Bool {
  every point: Point, position: Position {
    if is_on_its_way(tree, report, point) and position < point.position {
      has_byte(needed, tree.owner(point.timeline, position), position)
        or can_skip(tree, backups, point, position)
    }
  }
}

// Returns the log that standbys need, given their reports. Each one's runs from the backup for the
// place that it would rewind to, both to where it is and to the end of the newest timeline.
pub fn needed_by_standbys(tree: Tree, backups: [Backup], reports: [Point]) -> List<Piece> {
  claim every report in reports {
    has_missed_log(result, tree, report) and has_restores(result, tree, backups, report)
  }

  if reports.is_empty() { return [] }

  starts = ReplayStarts(tree, backups)
  tip = tree.tip()
  var needed = List<Piece>(), reach = tree.timelines.map(timeline => timeline.start)
  spec var froms = List<Position>()
  for index, report in reports {
    invariant reach.size == tree.timelines.size and froms.size == index

    // Each report so far has a start that suits it, and both of its replays are begun from there.
    invariant every done in 0..index { suits_standby(tree, backups, reports[done], froms[done]) }
    invariant every done in 0..index {
      is_added(needed, reach, tree, froms[done], tree.within_log(reports[done]))
        and is_added(needed, reach, tree, froms[done], tip)
    }

    reached = tree.within_log(report)
    kept = tree.point_on(tip.timeline, tree.shared_until(reached, tip.timeline))
    from = starts.of(kept)
    proof lines_begin_together(tree, reached.timeline)
    proof lines_begin_together(tree, tip.timeline)
    proof offered_start_is_safe(starts, tree, backups, kept, from)
    proof start_for_keep_suits(tree, backups, report, kept, from)
    spec froms += [from]
    add_replay(edit needed, edit reach, tree, from, reached)
    add_replay(edit needed, edit reach, tree, from, tip)
  }

  add_ancestors(edit needed, edit reach, tree)
  prove every index, report in reports {
    has_missed_log(needed, tree, report) and has_restores(needed, tree, backups, report)
  } by {
    two_replays_are_enough(needed, reach, tree, backups, report, froms[index])
  }

  needed
}

// Whether `needed` has each byte that a restore to a point in a stretch can't skip.
pub spec fn has_restores_in(
  needed: [Piece],
  tree: Tree,
  backups: [Backup],
  stretch: Stretch,
) -> Bool {
  every point: Point, position: Position {
    if stretch.has(point) and position < point.position {
      has_byte(needed, tree.owner(point.timeline, position), position)
        or can_skip(tree, backups, point, position)
    }
  }
}

// Returns the log that leads from the nearest backup of each stretch's first position to its last.
pub fn needed_by_stretches(tree: Tree, backups: [Backup], stretches: [Stretch]) -> List<Piece> {
  claim every stretch in stretches {
    if tree.has(stretch.first_point()) { has_restores_in(result, tree, backups, stretch) }
  }

  if stretches.is_empty() { return [] }

  starts = ReplayStarts(tree, backups)
  var needed = List<Piece>(), reach = tree.timelines.map(timeline => timeline.start)
  spec var froms = List<Position>()
  for index, stretch in stretches {
    invariant reach.size == tree.timelines.size and froms.size == index
    invariant every done in 0..index {
      is_added(needed, reach, tree, froms[done], stretches[done].last_point())
    }

    from = starts.of(stretch.first_point())
    spec froms += [from]
    add_replay(edit needed, edit reach, tree, from, stretch.last_point())
  }

  add_ancestors(edit needed, edit reach, tree)
  prove every index, stretch in stretches {
    if tree.has(stretch.first_point()) { has_restores_in(needed, tree, backups, stretch) }
  } by {
    offered_start_is_safe(starts, tree, backups, stretch.first_point(), froms[index])
    one_replay_is_enough(needed, reach, tree, backups, stretch, froms[index])
  }

  needed
}

// Adds the part of a replay that's on its last timeline, and leaves the rest in `reach`.
fn add_replay(
  edit needed: List<Piece>,
  edit reach: List<Position>,
  tree: Tree,
  from: Position,
  to: Point,
) {
  claim is_added(needed, reach, tree, from, to)
  claim every piece in old needed { needed.has(piece) }
  claim reach == (old reach).with_item_at(to.timeline - 1, min((old reach)[to.timeline - 1], from))

  index = to.timeline - 1
  start = max(from, tree.timelines[index].start)
  if start < to.position {
    needed.push(Piece { timeline: to.timeline, start, end: to.position })
  }

  reach[index] = min(reach[index], from)
}

// Adds the rest of each replay that `add_replay` began.
fn add_ancestors(edit needed: List<Piece>, edit reach: List<Position>, tree: Tree) {
  require reach.size == tree.timelines.size

  claim has_forks_from(0, needed, reach, tree)
  claim every piece in old needed { needed.has(piece) }
  claim every index in 0..reach.size { reach[index] <= (old reach)[index] }

  for index, timeline in reverse tree.timelines {
    // A child is newer than its parent, so a timeline's reach is final by the time it's visited.
    invariant has_forks_from(index, needed, reach, tree)

    fork = timeline.fork() else continue
    add_replay(edit needed, edit reach, tree, reach[index], fork)
  }
}

// Tells where the nearest backup of any point starts. A line with no backup yet is needed from the
// start of the log, since one that's still being taken may start anywhere on it.
type ReplayStarts { backups: Map<TimelineId, List<Backup>>, at_forks: List<Position> = [] }

fn ReplayStarts.new(tree: Tree, backups: [Backup]) -> ReplayStarts {
  claim result.at_forks.size == tree.timelines.size and result.describes(tree, backups)

  var starts = ReplayStarts {
    backups: backups.group_by(backup => tree.oldest_timeline_with(backup.end)),
  }

  for index, timeline in tree.timelines {
    invariant starts.at_forks.size == index and starts.describes(tree, backups)

    start = if timeline.fork() is some(fork) { starts.of(fork) } else { timeline.start }
    proof if timeline.fork() is some(fork) {
      offered_start_is_safe(starts, tree, backups, fork, start)
    }

    prove can_skip(
      tree,
      backups,
      Point { timeline: index + 1, position: timeline.start },
      start - 1,
    )
    starts.at_forks.push(start)
  }

  starts
}

fn ReplayStarts.of(self, point: Point) -> Position {
  claim @offers(point, result)

  var start = @at_forks[point.timeline - 1]
  own = @backups.get(point.timeline) else return start
  for backup in own {
    if backup.end.position <= point.position { start = max(start, backup.start) }
  }

  start
}
