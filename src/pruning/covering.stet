// Chooses which of some backups have to stay, so that some points can still be restored. Trying the
// catalog without each one in turn would take minutes when it's full.
import ../plans { Backup, Name }
import ../positions { Point, Position }
import ../restorable { restores }
import ../state { State }
import ../stretches
import ../tree { Tree }

pub spec fn have_distinct_names(backups: [Backup]) -> Bool {
  every index in 0..backups.size {
    every earlier in 0..index { backups[earlier].name != backups[index].name }
  }
}

// Whether the kept backups restore each of the points that any backup does.
pub spec fn are_enough(
  kept: Set<Name>,
  state: State,
  tree: Tree,
  backups: [Backup],
  points: [Point],
) -> Bool {
  every point in points {
    if any backup in backups { restores(state, tree, backup, point) } {
      any backup in backups {
        kept.has(backup.name) and restores(state, tree, backup, point)
      }
    }
  }
}

// Whether each kept backup is the only one of them that restores some point.
pub spec fn are_all_needed(
  kept: Set<Name>,
  state: State,
  tree: Tree,
  backups: [Backup],
  points: [Point],
) -> Bool {
  every backup in backups {
    if kept.has(backup.name) {
      any point in points {
        restores(state, tree, backup, point) and every other in backups {
          if kept.has(other.name) and restores(state, tree, other, point) {
            other.name == backup.name
          }
        }
      }
    }
  }
}

// Drops each backup in turn, unless it's the last that's left for one of the points. Returns the
// names of those that stay.
pub fn needed_for(state: State, tree: Tree, backups: [Backup], points: [Point]) -> Set<Name> {
  spec is_sound = stretches.are_in_bounds(tree, backups)
    and have_distinct_names(backups)
    and every point in points { tree.has(point) }

  claim if is_sound { are_enough(result, state, tree, backups, points) }
  claim if is_sound { are_all_needed(result, state, tree, backups, points) }

  if points.is_empty() { return Set() }

  whole_from = stretches.whole_from(state, tree, points)

  // Each point starts out relying on the last backup that restores it.
  var relies_on = List<Size?>.filled(points.size, none)
  for index, backup in backups {
    invariant if is_sound {
      every at, point in points {
        (if relies_on[at] is some(own) {
          own < index and restores(state, tree, backups[own], point)
        })
          and every other in 0..index {
            if restores(state, tree, backups[other], point) {
              relies_on[at] is some(own) and other <= own
            }
          }
      }
    }

    rely_on(edit relies_on, index, restored_by(tree, backup, points, whole_from))
  }

  // A backup that stays takes over all the points that it restores, which can free a later one.
  spec last = relies_on
  var needed = Set<Name>()
  for index, backup in backups {
    invariant if is_sound {
      every later in index..backups.size { not needed.has(backups[later].name) }
    }

    invariant if is_sound {
      every at, point in points {
        if relies_on[at] is some(own) and own < index {
          needed.has(backups[own].name) and restores(state, tree, backups[own], point)
        } else {
          relies_on[at] == last[at] and every earlier in 0..index {
            not (needed.has(backups[earlier].name)
              and restores(state, tree, backups[earlier], point))
          }
        }
      }
    }

    invariant if is_sound {
      every kept in 0..index {
        if needed.has(backups[kept].name) {
          any at, point in points {
            last[at] == kept and every earlier in 0..kept {
              not (needed.has(backups[earlier].name)
                and restores(state, tree, backups[earlier], point))
            }
          }
        }
      }
    }

    if not relies_on.has(index) { continue }
    needed.add(backup.name)
    rely_on(edit relies_on, index, restored_by(tree, backup, points, whole_from))
  }

  needed
}

fn rely_on(edit relies_on: List<Size?>, backup: Size, is_restored: [Bool]) {
  claim relies_on.size == old relies_on.size
  claim every index in 0..relies_on.size {
    relies_on[index] == if is_restored[index] { some(backup) } else { (old relies_on)[index] }
  }

  for index in 0..relies_on.size {
    if is_restored[index] { relies_on[index] = backup }
  }
}

// Tells which points a backup restores, given how far back each one's log is whole.
fn restored_by(tree: Tree, backup: Backup, points: [Point], whole_from: [Position]) -> List<Bool> {
  claim result.size == points.size
  claim every state: State {
    if stretches.tells_whole_log(whole_from, state, tree, points)
        and tree.has(backup.end)
        and tree.timelines[0].start <= backup.start {
      every index, point in points {
        if tree.has(point) { result[index] == restores(state, tree, backup, point) }
      }
    }
  }

  past = tree.past_of(backup.end)
  List.filled_by(points.size, index => {
    past.is_shared_by(points[index].timeline)
      and backup.end.position <= points[index].position
      and whole_from[index] <= backup.start
  })
}
