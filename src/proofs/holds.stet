// Why the stretches that only one backup restores tell which holds need it.
part of holds

proof fn the_rest_restore_without_it(
  state: State,
  tree: Tree,
  backups: [Backup],
  rest: [Backup],
  name: Name,
) {
  require windows.are_current(state, tree, backups)
  require identical(rest, backups.filter(backup => backup.name != name))

  claim every point: Point {
    stretches.restores(state, tree, rest, point) == can_restore_without(state, tree, name, point)
  }
}

// Removing a backup takes the restores that needed it, and no others.
pub proof fn forgetting_takes_what_needed_it(before: State, after: State, tree: Tree, name: Name) {
  require identical(after, State { ..before, backups: after.backups })
  require after.backups.differs_only_at(before.backups, name)

  claim every moment: Moment {
    if is_restorable(before, tree, moment) and not needs_backup(before, tree, moment, name) {
      is_restorable(after, tree, moment)
    }
  }

  prove every point: Point {
    if can_restore_without(before, tree, name, point) { can_restore(after, tree, point) }
  }
}
