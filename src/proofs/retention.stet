// Why the two passes in `needed_from` miss nothing.
part of retention

// ## The pass down the tree, which finds where each replay starts

// Whether the history that leads to a point is also a line's.
spec fn has_same_past(tree: Tree, point: Point, line: Int) -> Bool {
  every position in 0..point.position {
    tree.owner(point.timeline, position) == tree.owner(line, position)
  }
}

// Each backup is filed under a line that has its history, and each fork's start is safe to use.
spec fn ReplayStarts.describes(self, tree: Tree, backups: [Backup]) -> Bool {
  (every id, own in @backups {
    every backup in own { backups.has(backup) and has_same_past(tree, backup.end, id) }
  })
    and @at_forks.size <= tree.timelines.size
    and every index, start in @at_forks {
      can_skip(
        tree,
        backups,
        Point { timeline: index + 1, position: tree.timelines[index].start },
        start - 1,
      )
    }
}

// Whether a start is that of the point's fork, or of a backup between the fork and the point.
spec fn ReplayStarts.offers(self, point: Point, start: Position) -> Bool {
  @at_forks.get(point.timeline - 1) == start
    or (@backups.get(point.timeline) is some(own) and any backup in own {
      backup.end.position <= point.position and backup.start == start
    })
}

proof fn offered_start_is_safe(
  starts: ReplayStarts,
  tree: Tree,
  backups: [Backup],
  point: Point,
  start: Position,
) {
  require starts.describes(tree, backups), starts.offers(point, start), tree.has(point)

  claim can_skip(tree, backups, point, start - 1)
}

// ## The pass up the tree, which hands each replay on to a parent

// Whether a replay's part on its last timeline is in `needed`, and the rest is left in `reach`.
spec fn is_added(needed: [Piece], reach: [Position], tree: Tree, from: Int, to: Point) -> Bool {
  timeline = tree.timelines.get(to.timeline - 1) else return false
  reach.get(to.timeline - 1) is some(rest)
    and rest <= from
    and every position in max(from, timeline.start)..to.position {
      has_byte(needed, to.timeline, position)
    }
}

// Whether that's so of the replays through each fork, from an index on.
spec fn has_forks_from(first: Size, needed: [Piece], reach: [Position], tree: Tree) -> Bool {
  reach.size == tree.timelines.size and every index in first..reach.size {
    if tree.timelines[index].fork() is some(fork) {
      is_added(needed, reach, tree, reach[index], fork)
    }
  }
}

// Once every fork is done, `needed` has all of a line from its reach to its last fork.
proof fn has_ancestors_log(needed: [Piece], reach: [Position], tree: Tree, line: TimelineId) {
  require has_forks_from(0, needed, reach, tree), line <= tree.timelines.size

  claim every position in max(reach[line - 1], tree.timelines[0].start)..tree.timelines[line
      - 1].start {
    has_byte(needed, tree.owner(line, position), position)
  }

  decreases line

  if tree.timelines[line - 1].parent is some(parent) {
    has_ancestors_log(needed, reach, tree, parent)
  }
}
