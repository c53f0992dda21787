// Why a prune loses no point that must stay restorable, and leaves no older backup that it could
// take out.
part of pruning

proof fn the_catalog_lists_each_backup_once(state: State, catalog: [Backup]) {
  require validity.has_backups_in_bounds(state)
  require identical(catalog, state.backups.entries().map(((_, backup)) => backup))

  claim are_listed(state, catalog) and have_distinct_names(catalog)
  claim every (_, backup) in state.backups.entries() { catalog.has(backup) }
}

proof fn those_after_it_are_newer(sorted: [Backup], index: Size) {
  require are_oldest_first(sorted), index < sorted.size

  claim count_newer(sorted, sorted[index]) == sorted.size - 1 - index
}

// Whether the points that must stay restorable can do without all of `spare`, and then need each of
// the other candidates.
spec fn are_the_spare_ones(
  spare: [Backup],
  candidates: [Backup],
  state: State,
  tree: Tree,
) -> Bool {
  (every backup in spare { candidates.has(backup) })
    and (every point: Point {
      if must_stay_restorable(state, tree, point) and can_restore(state, tree, point) {
        can_restore_from(state, tree, all_but(state, spare), point)
      }
    })
    and every backup in candidates {
      spare.has(backup) or any point: Point { is_last_for(state, tree, spare, backup, point) }
    }
}

spec fn all_but(state: State, spare: [Backup]) -> [Backup] {
  state.listed_backups().filter(backup => not spare.has(backup))
}

// Whether a point must stay restorable, and would have just one backup without the spare ones.
spec fn is_last_for(
  state: State,
  tree: Tree,
  spare: [Backup],
  backup: Backup,
  point: Point,
) -> Bool {
  must_stay_restorable(state, tree, point)
    and tree.has(point)
    and restores(state, tree, backup, point)
    and every (name, other) in state.backups.entries() {
      if restores(state, tree, other, point) { spare.has(other) or name == backup.name }
    }
}

proof fn covering_the_first_points_is_enough(
  spare: [Backup],
  candidates: [Backup],
  rest: [Backup],
  firsts: [Point],
  needed: Set<Name>,
  state: State,
  tree: Tree,
) {
  require validity.has_backups_in_bounds(state),
    are_listed(state, candidates),
    are_listed(state, rest)
  require every (_, backup) in state.backups.entries() {
    rest.has(backup) != candidates.has(backup)
  }

  require risks.are_first_at_risk(firsts, state, tree, rest)
  require covering.are_enough(needed, state, tree, candidates, firsts)
  require covering.are_all_needed(needed, state, tree, candidates, firsts)
  require every backup: Backup {
    spare.has(backup) == (candidates.has(backup) and not needed.has(backup.name))
  }

  claim are_the_spare_ones(spare, candidates, state, tree)

  prove every first in firsts { can_restore_from(state, tree, all_but(state, spare), first) }
  prove every point: Point {
    if risks.is_at_risk(state, tree, rest, point) {
      can_restore_from(state, tree, all_but(state, spare), point)
    }
  }
}

proof fn removing_the_spare_ones_leaves_the_needed(
  before: State,
  after: State,
  tree: Tree,
  candidates: [Backup],
  spare: [Backup],
) {
  require only_removes(before, after, spare), are_listed(before, candidates)
  require are_the_spare_ones(spare, candidates, before, tree)

  claim holds.are_honored(before, after, tree) and keeps_live_points(before, after, tree)
  claim every backup in candidates { spare.has(backup) or is_needed(after, tree, backup.name) }

  prove every backup in all_but(before, spare) { after.listed_backups().has(backup) }
  prove every point: Point {
    if can_restore_from(before, tree, all_but(before, spare), point) {
      can_restore(after, tree, point)
    }
  }

  prove every backup in candidates {
    every point: Point {
      if not spare.has(backup) and is_last_for(before, tree, spare, backup, point) {
        is_needed(after, tree, backup.name)
      }
    }
  } by {
    the_last_backup_is_needed(before, after, tree, spare, backup, point)
  }
}

proof fn the_last_backup_is_needed(
  before: State,
  after: State,
  tree: Tree,
  spare: [Backup],
  backup: Backup,
  point: Point,
) {
  require only_removes(before, after, spare), before.backups.row(backup.name) == backup
  require not spare.has(backup), is_last_for(before, tree, spare, backup, point)

  claim is_needed(after, tree, backup.name)

  prove after.backups.row(backup.name) == backup
  prove needs_backup(after, tree, point, backup.name)
}
