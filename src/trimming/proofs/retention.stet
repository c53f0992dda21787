// Why the two passes in each of the `needed_` functions miss nothing.
part of retention

// ## The pass down the tree, which finds where each replay starts

// Each backup is filed under a line that has its history, and each fork's start is safe to use.
spec fn ReplayStarts.describes(self, tree: Tree, backups: [Backup]) -> Bool {
  (every id, own in @backups {
    every backup in own { backups.has(backup) and tree.has_same_past(backup.end, id) }
  })
    and @at_forks.size <= tree.timelines.size
    and every index, start in @at_forks {
      can_skip(
        tree,
        backups,
        Point { timeline: index + 1, position: tree.timelines[index].start },
        start - 1,
      )
    }
}

// Whether a start is that of the point's fork, or of a backup between the fork and the point.
spec fn ReplayStarts.offers(self, point: Point, start: Position) -> Bool {
  @at_forks.get(point.timeline - 1) == start
    or (@backups.get(point.timeline) is some(own) and any backup in own {
      backup.end.position <= point.position and backup.start == start
    })
}

proof fn offered_start_is_safe(
  starts: ReplayStarts,
  tree: Tree,
  backups: [Backup],
  point: Point,
  start: Position,
) {
  require starts.describes(tree, backups), starts.offers(point, start), tree.has(point)

  claim can_skip(tree, backups, point, start - 1)
}

// ## The pass up the tree, which hands each replay on to a parent

// Whether a replay's part on its last timeline is in `needed`, and the rest is left in `reach`.
spec fn is_added(needed: [Piece], reach: [Position], tree: Tree, from: Int, to: Point) -> Bool {
  timeline = tree.timelines.get(to.timeline - 1) else return false
  reach.get(to.timeline - 1) is some(rest)
    and rest <= from
    and every position in max(from, timeline.start)..to.position {
      has_byte(needed, to.timeline, position)
    }
}

// Whether that's so of the replays through each fork, from an index on.
spec fn has_forks_from(first: Size, needed: [Piece], reach: [Position], tree: Tree) -> Bool {
  reach.size == tree.timelines.size and every index in first..reach.size {
    if tree.timelines[index].fork() is some(fork) {
      is_added(needed, reach, tree, reach[index], fork)
    }
  }
}

// Once every fork is done, `needed` has all of a line from its reach to its last fork.
proof fn has_ancestors_log(needed: [Piece], reach: [Position], tree: Tree, line: TimelineId) {
  require has_forks_from(0, needed, reach, tree), line <= tree.timelines.size

  claim every position in max(reach[line - 1], tree.timelines[0].start)..tree.timelines[line
      - 1].start {
    has_byte(needed, tree.owner(line, position), position)
  }

  decreases line

  if tree.timelines[line - 1].parent is some(parent) {
    has_ancestors_log(needed, reach, tree, parent)
  }
}

// ## Why two replays cover a standby

// Whether a standby lacks nothing before a position, and no restore on its way needs any of that.
spec fn suits_standby(tree: Tree, backups: [Backup], report: Point, from: Position) -> Bool {
  tree.timelines.get(report.timeline - 1) is some(own)
    and own.start <= report.position
    and (every position in 0..max(from, tree.timelines[0].start) {
      not tree.is_missed(report, position)
    })
    and every point: Point {
      if is_on_its_way(tree, report, point) { can_skip(tree, backups, point, from - 1) }
    }
}

// A backup that leads to the `keep` position leads to every point on the standby's way.
proof fn start_for_keep_suits(
  tree: Tree,
  backups: [Backup],
  report: Point,
  kept: Point,
  from: Position,
) {
  require tree.timelines.get(report.timeline - 1) is some(own) and own.start <= report.position
  require tree.timelines[0].start <= kept.position
  require tree.has_same_past(kept, tree.timelines.size), can_skip(tree, backups, kept, from - 1)
  require every position in 0..kept.position { tree.is_kept(tree.within_log(report), position) }

  claim suits_standby(tree, backups, report, from)
}

proof fn two_replays_are_enough(
  needed: [Piece],
  reach: [Position],
  tree: Tree,
  backups: [Backup],
  report: Point,
  from: Position,
) {
  require suits_standby(tree, backups, report, from), has_forks_from(0, needed, reach, tree)
  require is_added(needed, reach, tree, from, tree.within_log(report))
  require is_added(needed, reach, tree, from, tree.tip())

  claim has_missed_log(needed, tree, report) and has_restores(needed, tree, backups, report)

  has_ancestors_log(needed, reach, tree, report.timeline)
  has_ancestors_log(needed, reach, tree, tree.timelines.size)
}

// ## Why one replay covers a stretch

// A backup that leads to a stretch's first position leads to all the rest.
proof fn one_replay_is_enough(
  needed: [Piece],
  reach: [Position],
  tree: Tree,
  backups: [Backup],
  stretch: Stretch,
  from: Position,
) {
  require can_skip(tree, backups, stretch.first_point(), from - 1)
  require is_added(needed, reach, tree, from, stretch.last_point())
  require has_forks_from(0, needed, reach, tree)

  claim has_restores_in(needed, tree, backups, stretch)

  has_ancestors_log(needed, reach, tree, stretch.timeline)
}
