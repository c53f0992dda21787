// Works out which positions can be restored. Planning a restore to each would never end, so this
// makes one pass down the tree. A position can be restored if a whole backup ends there, or if the
// one before it can be and the byte between them isn't trimmed.
import ./pieces
import ./plans { Backup, Name }
import ./positions { Piece, Point, Position, Stretch, TimelineId }
import ./state { State }
import ./tree { Tree }

// Returns every position that one of these backups restores. No stretch has a trimmed byte in it.
pub fn restorable(state: State, tree: Tree, backups: [Backup]) -> List<Stretch> {
  gaps = Gaps(state, tree)
  whole_backups = backups.filter(backup => gaps.whole_from(tree, backup.end) <= backup.start)
  backups_on = whole_backups.group_by(backup => tree.oldest_timeline_with(backup.end))

  var found = List<List<Stretch>>()
  for index, timeline in tree.timelines {
    var firsts = List<Position>()
    if backups_on.get(index + 1) is some(own) { firsts = own.map(backup => backup.end.position) }
    if timeline.fork() is some(fork) and found[fork.timeline - 1].any(kept => kept.has(fork)) {
      firsts.push(timeline.start)
    }

    found.push(stretches_from(gaps.on[index], index + 1, firsts.sorted(), timeline.end))
  }

  found.flat_map(own => own)
}

// Returns every position that can be restored now, and couldn't be without a backup.
pub fn restorable_only_from(state: State, tree: Tree, name: Name) -> List<Stretch> {
  backups = state.catalog()
  others = backups.filter(backup => backup.name != name)
  kept_on = restorable(state, tree, others).group_by(kept => kept.timeline)
  restorable(state, tree, backups).filter_map(stretch => {
    if kept_on.get(stretch.timeline) is some(kept) { part_before(stretch, kept) } else { stretch }
  })
}

// Once another backup restores one position of a stretch, it restores the rest too.
fn part_before(stretch: Stretch, kept: [Stretch]) -> Stretch? {
  var last = stretch.last
  for other in kept {
    if other.has(stretch.first_point()) { return none }
    if stretch.first < other.first { last = min(last, other.first - 1) }
  }

  Stretch { ..stretch, last }
}

// Extends each position to the next gap, or else to the timeline's end.
fn stretches_from(
  gaps: [Piece],
  timeline: TimelineId,
  firsts: [Position],
  end: Position,
) -> List<Stretch> {
  var stretches = List<Stretch>()
  for first in firsts {
    if stretches.last() is some(previous) and first <= previous.last { continue }
    last = pieces.clear_until(gaps, Point { timeline, position: first }, end)
    stretches.push(Stretch { timeline, first, last })
  }

  stretches
}

// Tells how far back any point's line goes before it meets a gap.
type Gaps { on: List<List<Piece>> = [], at_forks: List<Position> = [] }

fn Gaps.new(state: State, tree: Tree) -> Gaps {
  var gaps = Gaps {}
  for index, timeline in tree.timelines {
    from = if timeline.fork() is some(fork) { gaps.whole_from(tree, fork) } else { timeline.start }
    gaps.at_forks.push(from)
    gaps.on.push(state.gaps_in(index + 1))
  }

  gaps
}

fn Gaps.whole_from(self, tree: Tree, point: Point) -> Position {
  index = point.timeline - 1
  start = tree.timelines[index].start
  from = pieces.clear_since(@on[index], point, start)
  if from > start { from } else { @at_forks[index] }
}
