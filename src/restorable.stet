// What the claims mean when they say that a point or a moment can be restored. None of this runs.
import ./moments { was_at }
import ./plans { Backup, leads_to, Name }
import ./positions { Point }
import ./state { State }
import ./tree { Tree }

// Whether a backup is of a point's past, and none of the log between them is trimmed.
pub spec fn restores(state: State, tree: Tree, backup: Backup, point: Point) -> Bool {
  leads_to(tree, backup, point) and has_log(state, tree, backup.start, point)
}

pub spec fn has_log(state: State, tree: Tree, from: Int, to: Point) -> Bool {
  every position in from..to.position {
    not state.is_trimmed(tree.owner(to.timeline, position), position)
  }
}

pub spec fn can_restore_from(state: State, tree: Tree, backups: [Backup], point: Point) -> Bool {
  tree.has(point) and any backup in backups { restores(state, tree, backup, point) }
}

pub spec fn can_restore(state: State, tree: Tree, point: Point) -> Bool {
  can_restore_from(state, tree, state.listed_backups(), point)
}

// Whether a point can be restored now, and couldn't be without the backup that has this name.
pub spec fn needs_backup(state: State, tree: Tree, point: Point, name: Name) -> Bool {
  others = state.listed_backups().filter(backup => backup.name != name)
  can_restore(state, tree, point) and not can_restore_from(state, tree, others, point)
}

// Whether what's stored shows where the database was at a moment, and that place can be restored.
pub spec fn is_restorable(state: State, tree: Tree, moment: Moment) -> Bool {
  any point: Point {
    was_at(state, point, moment) and can_restore(state, tree, point)
  }
}
