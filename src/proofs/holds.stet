// Why the stretches that only one backup restores tell which holds need it.
part of holds

proof fn the_rest_restore_without_it(
  state: State,
  tree: Tree,
  backups: [Backup],
  rest: [Backup],
  name: Name,
) {
  require windows.are_current(state, tree, backups)
  require identical(rest, backups.filter(backup => backup.name != name))

  claim every point: Point {
    stretches.restores(state, tree, rest, point) == can_restore_without(state, tree, name, point)
  }
}

// Removing a backup takes the restores that needed it, and no others.
pub proof fn forgetting_takes_what_needed_it(before: State, after: State, tree: Tree, name: Name) {
  require identical(after, State { ..before, backups: after.backups })
  require after.backups.differs_only_at(before.backups, name)

  claim every moment: Moment {
    if is_restorable(before, tree, moment) and not needs_backup(before, tree, moment, name) {
      is_restorable(after, tree, moment)
    }
  }

  prove every point: Point {
    if can_restore_without(before, tree, name, point) { can_restore(after, tree, point) }
  }

  prove every point: Point, moment: Moment {
    if was_at(before, point, moment) { was_at(after, point, moment) }
  }
}

proof fn positions_follow_the_clock(state: State, stretch: Stretch, period: Period) {
  require is_valid(state), was_at(state, stretch.first_point(), period.from)
  require was_at(state, stretch.last_point(), period.to - 1us)

  claim every moment: Moment, point: Point {
    if period.has(moment) and was_at(state, point, moment) { stretch.has(point) }
  }
}
