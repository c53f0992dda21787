// Works out which old log the recent points still need. Planning a restore to each fork would take
// minutes on a large tree, so this makes one pass down the tree and one pass up.
import ./plans { Backup }
import ./positions { Piece, Point, Position, TimelineId }
import ./tree { Tree }

// Returns pieces that have all the log before the horizon which is replayed by a restore to the
// horizon, or to any point that was written after it.
pub fn needed_from(tree: Tree, backups: [Backup], horizon: Point) -> List<Piece> {
  starts = ReplayStarts(tree, backups)

  // For each timeline, how far back the restores that pass through its fork have to go.
  var reach = List.filled_by(tree.timelines.size, index => {
    if index < horizon.timeline { tree.timelines[index].start } else { starts.at_forks[index] }
  })

  var needed = List<Piece>()
  add_replay(edit needed, edit reach, tree, starts.of(horizon), horizon)
  for index, timeline in reverse tree.timelines {
    fork = timeline.fork() else continue
    add_replay(edit needed, edit reach, tree, reach[index], fork)
  }

  needed
}

// Adds the part of a replay that's on its last timeline, and leaves the rest in `reach`.
fn add_replay(
  edit needed: List<Piece>,
  edit reach: List<Position>,
  tree: Tree,
  from: Position,
  to: Point,
) {
  index = to.timeline - 1
  start = max(from, tree.timelines[index].start)
  if start < to.position {
    needed.push(Piece { timeline: to.timeline, start, end: to.position })
  }

  reach[index] = min(reach[index], from)
}

// Tells where the nearest backup of any point starts. A line with no backup yet is needed from the
// start of the log, since one that's still being taken may start anywhere on it.
type ReplayStarts { backups: Map<TimelineId, List<Backup>>, at_forks: List<Position> = [] }

fn ReplayStarts.new(tree: Tree, backups: [Backup]) -> ReplayStarts {
  var starts = ReplayStarts {
    backups: backups.group_by(backup => oldest_timeline_with(tree, backup.end)),
  }

  for timeline in tree.timelines {
    start = if timeline.fork() is some(fork) { starts.of(fork) } else { timeline.start }
    starts.at_forks.push(start)
  }

  starts
}

fn ReplayStarts.of(self, point: Point) -> Position {
  var start = @at_forks[point.timeline - 1]
  own = @backups.get(point.timeline) else return start
  for backup in own {
    if backup.end.position <= point.position { start = max(start, backup.start) }
  }

  start
}

// A point at the very start of a timeline is its parent's too.
fn oldest_timeline_with(tree: Tree, point: Point) -> TimelineId {
  var id = point.timeline
  while tree.timelines[id - 1].fork() is some(fork) and fork.position == point.position {
    id = fork.timeline
  }

  id
}
