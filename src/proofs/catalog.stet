// Why a backup that no hold needs can be forgotten.
part of catalog

// Removing a backup takes the restores that needed it, and no others.
proof fn forgetting_takes_what_needed_it(before: State, after: State, tree: Tree, name: Name) {
  require validity.has_backups_in_bounds(before)
  require identical(after, State { ..before, backups: after.backups })
  require after.backups.differs_only_at(before.backups, name)

  claim every point: Point {
    if can_restore(before, tree, point) and not needs_backup(before, tree, point, name) {
      can_restore(after, tree, point)
    }
  }
}
