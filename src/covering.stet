// Chooses which of some backups have to stay, so that some points can still be restored. Trying the
// catalog without each one in turn would take minutes when it's full.
import ./plans { Backup, Name }
import ./positions { Point, Position }
import ./state { State }
import ./stretches
import ./tree { Tree }

// Drops each backup in turn, unless it's the last that's left for one of the points. Returns the
// names of those that stay.
pub fn needed_for(state: State, tree: Tree, backups: [Backup], points: [Point]) -> Set<Name> {
  if points.is_empty() { return Set() }

  whole_from = stretches.whole_from(state, tree, points)

  // Each point starts out relying on the last backup that restores it.
  var relies_on = List<Size?>.filled(points.size, none)
  for index, backup in backups {
    rely_on(edit relies_on, index, restored_by(tree, backup, points, whole_from))
  }

  // A backup that stays takes over all the points that it restores, which can free a later one.
  var needed = Set<Name>()
  for index, backup in backups {
    if not relies_on.has(index) { continue }
    needed.add(backup.name)
    rely_on(edit relies_on, index, restored_by(tree, backup, points, whole_from))
  }

  needed
}

fn rely_on(edit relies_on: List<Size?>, backup: Size, is_restored: [Bool]) {
  for index in 0..relies_on.size {
    if is_restored[index] { relies_on[index] = backup }
  }
}

// Tells which points a backup restores, given how far back each one's log is whole.
fn restored_by(tree: Tree, backup: Backup, points: [Point], whole_from: [Position]) -> List<Bool> {
  // Lines that share the backup's last byte share all of its past.
  owners = tree.owners_at(backup.end.position - 1)
  own = owners[backup.end.timeline - 1]
  List.filled_by(points.size, index => {
    owners[points[index].timeline - 1] == own
      and backup.end.position <= points[index].position
      and whole_from[index] <= backup.start
  })
}
