// Works out which positions can be restored. Planning a restore to each would never end, so this
// makes one pass down the tree. A position can be restored if a whole backup ends there, or if the
// one before it can be and the byte between them isn't trimmed.
part proofs/stretches

import ./pieces { has_byte }
import ./plans { Backup }
import ./positions { Piece, Point, Position, Stretch, TimelineId }
import ./restorable { can_restore_from, has_log, restores }
import ./state { State }
import ./tree { lines_begin_together, Tree }

pub spec fn has_point(stretches: [Stretch], point: Point) -> Bool {
  any stretch in stretches { stretch.has(point) }
}

pub spec fn are_in_bounds(tree: Tree, backups: [Backup]) -> Bool {
  every backup in backups {
    tree.has(backup.end) and tree.timelines[0].start <= backup.start
  }
}

// Returns every position that one of these backups restores.
pub fn restorable(state: State, tree: Tree, backups: [Backup]) -> List<Stretch> {
  claim if are_in_bounds(tree, backups) {
    (every stretch in result { tree.has_stretch(stretch) and state.is_untrimmed(stretch) })
      and every point: Point {
        has_point(result, point) == can_restore_from(state, tree, backups, point)
      }
  }

  gaps = Gaps(state, tree)
  whole = backups.filter(backup => gaps.has_log_of(tree, backup))
  backups_on = by_timeline(tree, whole)
  proof if are_in_bounds(tree, backups) {
    grouping_whole_backups_files_them(backups_on, whole, state, tree, backups)
  }

  var found = List<List<Stretch>>()
  for index, timeline in tree.timelines {
    invariant if are_in_bounds(tree, backups) {
      every done, own in found { are_right_for(own, state, tree, backups, done + 1) }
    }

    is_fork_restorable =
      timeline.fork() is some(fork) and found[fork.timeline - 1].any(kept => kept.has(fork))
    firsts = first_positions(tree, index + 1, backups_on, is_fork_restorable)
    proof if are_in_bounds(tree, backups) {
      these_are_the_firsts(firsts, backups_on, state, tree, backups, index + 1, is_fork_restorable)
    }

    own = stretches_from(gaps.on[index], index + 1, firsts, timeline.end)
    proof if are_in_bounds(tree, backups) {
      extended_firsts_are_right(own, firsts, gaps.on[index], state, tree, backups, index + 1)
    }

    found.push(own)
  }

  prove every point: Point {
    if are_in_bounds(tree, backups) and can_restore_from(state, tree, backups, point) {
      has_point(found[point.timeline - 1], point)
    }
  }

  joined(found)
}

fn joined(lists: [List<Stretch>]) -> List<Stretch> {
  claim every list in lists {
    every stretch in list { result.has(stretch) }
  }

  claim every stretch in result {
    any list in lists { list.has(stretch) }
  }

  lists.flat_map(list => list)
}

// Returns every position that one of `backups` restores, and none of `rest` does.
pub fn restorable_only_from(
  state: State,
  tree: Tree,
  backups: [Backup],
  rest: [Backup],
) -> List<Stretch> {
  spec is_sound = are_in_bounds(tree, backups) and are_in_bounds(tree, rest)
  claim if is_sound {
    (every stretch in result { tree.has_stretch(stretch) and state.is_untrimmed(stretch) })
      and every point: Point {
        has_point(result, point)
          == (can_restore_from(state, tree, backups, point)
            and not can_restore_from(state, tree, rest, point))
      }
  }

  kept = restorable(state, tree, rest)
  now = restorable(state, tree, backups)
  prove every stretch in now {
    if is_sound { keeps_the_rest(kept, stretch) }
  } by {
    a_restore_carries_to_the_rest(kept, state, tree, rest, stretch)
  }

  parts_before(now, kept)
}

// Returns the part of each stretch that comes before the first of its positions that's kept.
fn parts_before(stretches: [Stretch], kept: [Stretch]) -> List<Stretch> {
  claim every part in result {
    any stretch in stretches {
      stretch.has(part.first_point()) and stretch.has(part.last_point())
    }
  }

  claim if every stretch in stretches { keeps_the_rest(kept, stretch) } {
    every point: Point {
      has_point(result, point) == (has_point(stretches, point) and not has_point(kept, point))
    }
  }

  stretches.filter_map(stretch => part_before(stretch, kept))
}

fn part_before(stretch: Stretch, kept: [Stretch]) -> Stretch? {
  claim if result is some(part) {
    stretch.has(part.first_point()) and stretch.has(part.last_point())
  }

  claim if keeps_the_rest(kept, stretch) {
    every point: Point {
      (result is some(part) and part.has(point))
        == (stretch.has(point) and not has_point(kept, point))
    }
  }

  var last = stretch.last
  for other in kept {
    if other.timeline != stretch.timeline or other.last < stretch.first { continue }
    if other.first <= stretch.first { return none }
    last = min(last, other.first - 1)
  }

  Stretch { ..stretch, last }
}

fn by_timeline(tree: Tree, backups: [Backup]) -> Map<TimelineId, List<Backup>> {
  claim is_grouped(result, tree, backups)

  backups.group_by(backup => tree.oldest_timeline_with(backup.end))
}

// Returns the positions on a timeline that can be restored without replaying any more of it.
fn first_positions(
  tree: Tree,
  timeline: TimelineId,
  backups_on: Map<TimelineId, List<Backup>>,
  is_fork_restorable: Bool,
) -> List<Position> {
  claim result.is_sorted() and lists_firsts(result, tree, timeline, backups_on, is_fork_restorable)

  var firsts = List<Position>()
  if backups_on.get(timeline) is some(own) { firsts = own.map(backup => backup.end.position) }
  if is_fork_restorable { firsts.push(tree.timelines[timeline - 1].start) }
  firsts.sort()
  firsts
}

// Extends each position to the next gap, or else to the timeline's end.
fn stretches_from(
  gaps: [Piece],
  timeline: TimelineId,
  firsts: [Position],
  end: Position,
) -> List<Stretch> {
  claim if firsts.is_sorted() and every first in firsts { first <= end } {
    extends(result, firsts, gaps, timeline, end)
  }

  var stretches = List<Stretch>()
  for first in firsts {
    if stretches.last() is some(previous) and first <= previous.last { continue }
    last = pieces.clear_until(gaps, Point { timeline, position: first }, end)
    stretches.push(Stretch { timeline, first, last })
  }

  stretches
}

// Whether the log that leads to each point is whole from its start on, and from nowhere earlier.
pub spec fn tells_whole_log(starts: [Position], state: State, tree: Tree, points: [Point]) -> Bool {
  starts.size == points.size and every index, point in points {
    if tree.has(point) { is_whole_from(state, tree, point, starts[index]) }
  }
}

// For each point, returns the earliest position from which the log that leads to it is whole.
pub fn whole_from(state: State, tree: Tree, points: [Point]) -> List<Position> {
  claim tells_whole_log(result, state, tree, points)

  gaps = Gaps(state, tree)
  points.map(point => gaps.whole_from(tree, point))
}

// Tells how far back any point's line goes before it meets a gap.
type Gaps { on: List<List<Piece>> = [], at_forks: List<Position> = [] }

fn Gaps.new(state: State, tree: Tree) -> Gaps {
  claim result.on.size == tree.timelines.size and result.describes(state, tree)

  var gaps = Gaps {}
  for index, timeline in tree.timelines {
    from = if timeline.fork() is some(fork) { gaps.whole_from(tree, fork) } else { timeline.start }
    gaps.at_forks.push(from)
    gaps.on.push(state.gaps_in(index + 1))
  }

  gaps
}

fn Gaps.whole_from(self, tree: Tree, point: Point) -> Position {
  claim every state: State {
    if @describes(state, tree) and tree.has(point) { is_whole_from(state, tree, point, result) }
  }

  index = point.timeline - 1
  start = tree.timelines[index].start
  from = pieces.clear_since(@on[index], point, start)
  if from > start { from } else { @at_forks[index] }
}

// Whether none of the log that was written while a backup ran has been trimmed.
fn Gaps.has_log_of(self, tree: Tree, backup: Backup) -> Bool {
  claim every state: State {
    if @describes(state, tree)
        and tree.has(backup.end)
        and tree.timelines[0].start <= backup.start {
      result == has_log(state, tree, backup.start, backup.end)
    }
  }

  @whole_from(tree, backup.end) <= backup.start
}
