// Why the pass in `restorable` finds just the positions that can be restored.
part of stretches

// ## How far back a line is whole

// Whether the log that leads to a point is whole from a position on, and from no earlier one.
spec fn is_whole_from(state: State, tree: Tree, point: Point, from: Int) -> Bool {
  tree.timelines.first() is some(first)
    and first.start <= from <= point.position
    and has_log(state, tree, from, point)
    and (from == first.start or state.is_trimmed(tree.owner(point.timeline, from - 1), from - 1))
}

spec fn Gaps.describes(self, state: State, tree: Tree) -> Bool {
  @on.size == @at_forks.size
    and @on.size <= tree.timelines.size
    and (every index, own in @on {
      every position: Int {
        has_byte(own, index + 1, position) == state.is_trimmed(index + 1, position)
      }
    })
    and every index, from in @at_forks {
      start = Point { timeline: index + 1, position: tree.timelines[index].start }
      is_whole_from(state, tree, start, from)
    }
}

// ## One timeline's stretches

// Whether each stretch is stored, and together they have just a timeline's restorable positions.
spec fn are_right_for(
  own: [Stretch],
  state: State,
  tree: Tree,
  backups: [Backup],
  timeline: Int,
) -> Bool {
  (every stretch in own {
    stretch.timeline == timeline and tree.has_stretch(stretch) and state.is_untrimmed(stretch)
  })
    and every point: Point {
      if point.timeline == timeline {
        has_point(own, point) == can_restore_from(state, tree, backups, point)
      }
    }
}

// Whether these positions can be restored, and any other that can has whole log from one of them.
spec fn are_firsts(
  firsts: [Position],
  state: State,
  tree: Tree,
  backups: [Backup],
  timeline: TimelineId,
) -> Bool {
  (every first in firsts {
    can_restore_from(state, tree, backups, Point { timeline, position: first })
  })
    and every point: Point {
      if point.timeline == timeline and can_restore_from(state, tree, backups, point) {
        any first in firsts { follows_whole_log(state, point, first) }
      }
    }
}

pub spec fn follows_whole_log(state: State, point: Point, first: Int) -> Bool {
  first <= point.position
    and every position in first..point.position { not state.is_trimmed(point.timeline, position) }
}

// Whether each backup with all of its own log is filed under the oldest timeline that it ends on.
spec fn is_filed(
  backups_on: Map<TimelineId, List<Backup>>,
  state: State,
  tree: Tree,
  backups: [Backup],
) -> Bool {
  (every id, own in backups_on {
    every backup in own {
      can_restore_from(state, tree, backups, Point { timeline: id, position: backup.end.position })
    }
  })
    and every backup in backups {
      if has_log(state, tree, backup.start, backup.end) {
        backups_on.get(tree.owner(backup.end.timeline, backup.end.position - 1)) is some(own)
          and own.has(backup)
      }
    }
}

spec fn is_grouped(
  backups_on: Map<TimelineId, List<Backup>>,
  tree: Tree,
  backups: [Backup],
) -> Bool {
  (every id, own in backups_on {
    every backup in own {
      backups.has(backup)
        and tree.has_same_past(backup.end, id)
        and if tree.has(backup.end) { tree.has(Point { ..backup.end, timeline: id }) }
    }
  })
    and every backup in backups {
      if tree.has(backup.end) {
        backups_on.get(tree.owner(backup.end.timeline, backup.end.position - 1)) is some(own)
          and own.has(backup)
      }
    }
}

proof fn grouping_whole_backups_files_them(
  backups_on: Map<TimelineId, List<Backup>>,
  whole: [Backup],
  state: State,
  tree: Tree,
  backups: [Backup],
) {
  require is_grouped(backups_on, tree, whole), are_in_bounds(tree, backups)
  require every backup in whole {
    backups.has(backup) and has_log(state, tree, backup.start, backup.end)
  }

  require every backup in backups {
    if has_log(state, tree, backup.start, backup.end) { whole.has(backup) }
  }

  claim is_filed(backups_on, state, tree, backups)
}

// A backup that restores a point either ends on the point's own timeline, or restores its fork.
proof fn a_restore_begins_here_or_at_the_fork(
  backups_on: Map<TimelineId, List<Backup>>,
  state: State,
  tree: Tree,
  backups: [Backup],
  point: Point,
) {
  require is_filed(backups_on, state, tree, backups), are_in_bounds(tree, backups)
  require can_restore_from(state, tree, backups, point)

  claim (backups_on.get(point.timeline) is some(own)
      and any backup in own { follows_whole_log(state, point, backup.end.position) })
    or (tree.timelines[point.timeline - 1].fork() is some(fork)
      and can_restore_from(state, tree, backups, fork)
      and follows_whole_log(state, point, fork.position))

  spec timeline = tree.timelines[point.timeline - 1]
  prove every backup in backups {
    if restores(state, tree, backup, point) {
      if timeline.fork() is some(fork) and backup.end.position <= fork.position {
        restores(state, tree, backup, fork) and follows_whole_log(state, point, fork.position)
      } else {
        has_log(state, tree, backup.start, backup.end)
          and tree.owner(backup.end.timeline, backup.end.position - 1) == point.timeline
          and follows_whole_log(state, point, backup.end.position)
      }
    }
  } by {
    lines_begin_together(tree, backup.end.timeline)
  }
}

proof fn a_fork_is_its_timelines_start(
  state: State,
  tree: Tree,
  backups: [Backup],
  id: TimelineId,
) {
  require id <= tree.timelines.size

  claim if tree.timelines[id - 1].fork() is some(fork)
      and can_restore_from(state, tree, backups, fork) {
    can_restore_from(state, tree, backups, Point { ..fork, timeline: id })
  }
}

spec fn lists_firsts(
  firsts: [Position],
  tree: Tree,
  timeline: TimelineId,
  backups_on: Map<TimelineId, List<Backup>>,
  is_fork_restorable: Bool,
) -> Bool {
  every first: Position {
    firsts.has(first)
      == ((is_fork_restorable and tree.timelines.get(timeline - 1)?.start == first)
        or (backups_on.get(timeline) is some(own)
          and any backup in own { backup.end.position == first }))
  }
}

proof fn these_are_the_firsts(
  firsts: [Position],
  backups_on: Map<TimelineId, List<Backup>>,
  state: State,
  tree: Tree,
  backups: [Backup],
  timeline: TimelineId,
  is_fork_restorable: Bool,
) {
  require is_filed(backups_on, state, tree, backups), are_in_bounds(tree, backups)
  require timeline <= tree.timelines.size
  require lists_firsts(firsts, tree, timeline, backups_on, is_fork_restorable)
  require is_fork_restorable
    == (tree.timelines[timeline - 1].fork() is some(fork)
      and can_restore_from(state, tree, backups, fork))

  claim are_firsts(firsts, state, tree, backups, timeline)

  a_fork_is_its_timelines_start(state, tree, backups, timeline)
  prove every point: Point {
    if point.timeline == timeline and can_restore_from(state, tree, backups, point) {
      any first: Position { firsts.has(first) and follows_whole_log(state, point, first) }
    }
  } by {
    a_restore_begins_here_or_at_the_fork(backups_on, state, tree, backups, point)
  }
}

// Whether each stretch runs from one of the firsts to the next gap or the end, and none is left
// out.
spec fn extends(
  stretches: [Stretch],
  firsts: [Position],
  gaps: [Piece],
  timeline: TimelineId,
  end: Position,
) -> Bool {
  (every stretch in stretches {
    stretch.timeline == timeline
      and firsts.has(stretch.first)
      and stretch.last <= end
      and (stretch.last == end or has_byte(gaps, timeline, stretch.last))
      and every position in stretch.first..stretch.last { not has_byte(gaps, timeline, position) }
  })
    and every first in firsts {
      any stretch in stretches { stretch.first <= first <= stretch.last }
    }
}

proof fn extended_firsts_are_right(
  own: [Stretch],
  firsts: [Position],
  gaps: [Piece],
  state: State,
  tree: Tree,
  backups: [Backup],
  timeline: TimelineId,
) {
  require timeline <= tree.timelines.size, are_firsts(firsts, state, tree, backups, timeline)
  require extends(own, firsts, gaps, timeline, tree.timelines[timeline - 1].end)
  require every position: Int {
    has_byte(gaps, timeline, position) == state.is_trimmed(timeline, position)
  }

  claim are_right_for(own, state, tree, backups, timeline)

  prove every stretch in own {
    every point: Point {
      if stretch.has(point) { can_restore_from(state, tree, backups, point) }
    }
  }
}

// ## What's lost with a backup

// Whether all of a stretch is kept from the first of its positions that is.
spec fn keeps_the_rest(kept: [Stretch], stretch: Stretch) -> Bool {
  every other in kept {
    if other.timeline == stretch.timeline and stretch.first <= other.last {
      every point: Point {
        if stretch.has(point) and other.first <= point.position { has_point(kept, point) }
      }
    }
  }
}

proof fn a_restore_carries_to_the_rest(
  kept: [Stretch],
  state: State,
  tree: Tree,
  backups: [Backup],
  stretch: Stretch,
) {
  require tree.has_stretch(stretch), state.is_untrimmed(stretch)
  require every point: Point {
    has_point(kept, point) == can_restore_from(state, tree, backups, point)
  }

  claim keeps_the_rest(kept, stretch)

  prove every other in kept {
    if other.timeline == stretch.timeline
        and stretch.first <= other.last
        and other.first <= stretch.last {
      every point: Point {
        if stretch.has(point) and other.first <= point.position { has_point(kept, point) }
      }
    }
  } by {
    rest = Stretch { ..stretch, first: max(stretch.first, other.first) }
    prove has_point(kept, rest.first_point())
  }
}
