// Takes the old backups out of the catalog, all in one change. Of those that are old enough to go,
// pruning/risks.stet finds the points that would be lost without them, and pruning/covering.stet
// chooses which have to stay for those points' sake.
part proofs/pruning

import ./holds
import ./plans { Backup, Name }
import ./positions { Point }
import ./pruning/covering { have_distinct_names }
import ./pruning/risks { is_live, must_stay_restorable }
import ./restorable { can_restore, can_restore_from, needs_backup, restores }
import ./state { State }
import ./tree { Tree }
import ./validity { is_valid }

pub type KeepCount = Int where 1 <= it <= 10_000

spec fn is_older(backup: Backup, other: Backup) -> Bool {
  if backup.end.timeline != other.end.timeline { return backup.end.timeline < other.end.timeline }
  if backup.end.position != other.end.position { return backup.end.position < other.end.position }
  if backup.start != other.start { return backup.start < other.start }
  backup.name < other.name
}

spec fn are_oldest_first(backups: [Backup]) -> Bool {
  every index in 0..backups.size {
    every earlier in 0..index { is_older(backups[earlier], backups[index]) }
  }
}

spec fn count_newer(backups: [Backup], backup: Backup) -> Int {
  backups.count(other => is_older(backup, other))
}

// Forgets each backup but the newest `count`, oldest first, unless a protected point, a hold, a
// report or the newest timeline's end needs it. Returns those that it took out.
pub fn prune(edit state: State, count: KeepCount) -> List<Backup> {
  // **The reply.** It has just the backups that left, oldest first, and nothing else changes.
  claim if is_valid(old state) {
    succeeds and are_oldest_first(result) and only_removes(old state, state, result)
  }

  // **The newest.** None of the newest `count` leaves.
  claim if succeeds and is_valid(old state) {
    catalog = (old state).catalog()
    every backup in result { count_newer(catalog, backup) >= count }
  }

  // **Protection.** Each protected point keeps its backup.
  claim if is_valid(old state) {
    is_valid(state) and every (_, plan) in state.protected.entries() {
      state.backups.row(plan.backup.name) == plan.backup
    }
  }

  // **Holds.** Each held moment that could be restored still can be.
  claim if is_valid(old state) { holds.are_honored(old state, state, (old state).tree()) }

  // **The servers.** The newest timeline's end, and each point on a reporting standby's way, can
  // still be restored if it could be before.
  claim if is_valid(old state) { keeps_live_points(old state, state, (old state).tree()) }

  // An older backup stays only if one of those needs it, now that the rest are gone.
  claim if is_valid(old state) {
    catalog = (old state).catalog()
    tree = (old state).tree()
    every (name, backup) in state.backups.entries() {
      count_newer(catalog, backup) < count
        or is_protected(state, name)
        or is_needed(state, tree, name)
    }
  }

  spec before = state
  tree = state.tree()
  backups = state.catalog()
  proof if is_valid(state) { the_catalog_lists_each_backup_once(state, backups) }
  unprotected = without_protected(state, all_but_newest(backups, count))
  pruned = without_needed(state, tree, unprotected)
  remove(edit state, pruned)
  proof if is_valid(before) {
    removing_the_spare_ones_leaves_the_needed(before, state, tree, unprotected, pruned)
  }

  pruned
}

spec fn only_removes(before: State, after: State, removed: [Backup]) -> Bool {
  are_listed(before, removed)
    and identical(after, State { ..before, backups: after.backups })
    and every name: Name {
      if before.backups.row(name) is some(backup) and removed.has(backup) {
        after.backups.row(name) is none
      } else {
        after.backups.row(name) == before.backups.row(name)
      }
    }
}

spec fn are_listed(state: State, backups: [Backup]) -> Bool {
  every backup in backups { state.backups.row(backup.name) == backup }
}

spec fn is_protected(state: State, backup: Name) -> Bool {
  any (_, plan) in state.protected.entries() { plan.backup.name == backup }
}

spec fn keeps_live_points(before: State, after: State, tree: Tree) -> Bool {
  every point: Point {
    if is_live(before, tree, point) and can_restore(before, tree, point) {
      can_restore(after, tree, point)
    }
  }
}

// Whether a held moment or a live point can be restored, but not without this backup.
spec fn is_needed(state: State, tree: Tree, backup: Name) -> Bool {
  (any (_, hold) in state.holds.entries() { hold.needs(state, tree, backup) }) or any point: Point {
    is_live(state, tree, point) and needs_backup(state, tree, point, backup)
  }
}

fn remove(edit state: State, backups: [Backup]) {
  claim if validity.has_backups_in_bounds(old state) and are_listed(old state, backups) {
    only_removes(old state, state, backups)
  }

  for backup in backups { state.backups.remove(backup.name) }
}

fn all_but_newest(backups: [Backup], count: KeepCount) -> List<Backup> {
  claim if have_distinct_names(backups) {
    are_oldest_first(result) and every backup: Backup {
      result.has(backup) == (backups.has(backup) and count_newer(backups, backup) >= count)
    }
  }

  sorted = oldest_first(backups)
  prove every index, backup in sorted {
    if have_distinct_names(backups) { count_newer(sorted, backup) == sorted.size - 1 - index }
  } by {
    those_after_it_are_newer(sorted, index)
  }

  sorted.first_items(max(0, sorted.size - count))
}

fn oldest_first(backups: [Backup]) -> List<Backup> {
  claim if have_distinct_names(backups) { are_oldest_first(result) }
  claim every backup: Backup {
    result.has(backup) == backups.has(backup)
      and count_newer(result, backup) == count_newer(backups, backup)
  }

  backups.sorted_by(
    backup => (backup.end.timeline, backup.end.position, backup.start, backup.name[..])
  )
}

fn without_protected(state: State, backups: [Backup]) -> List<Backup> {
  claim if are_oldest_first(backups) { are_oldest_first(result) }
  claim every backup: Backup {
    result.has(backup) == (backups.has(backup) and not is_protected(state, backup.name))
  }

  var protected = Set<Name>()
  for row in state.protected.all() {
    invariant every name in protected { is_protected(state, name) }
    invariant every point: Name {
      if state.protected.row(point) is some(plan) and not _rest.rows_left().has(point) {
        protected.has(plan.backup.name)
      }
    }

    protected.add(row.value().backup.name)
  }

  without(backups, protected)
}

// Leaves out those that would be needed, if these were forgotten in turn.
fn without_needed(state: State, tree: Tree, backups: [Backup]) -> List<Backup> {
  spec is_sound = is_valid(state)
    and state.has_tree(tree)
    and are_listed(state, backups)
    and are_oldest_first(backups)
  claim if is_sound {
    succeeds and are_oldest_first(result) and are_the_spare_ones(result, backups, state, tree)
  }

  if backups.is_empty() { return [] }

  rest = all_others(state, backups)
  at_risk = risks.points_at_risk(state, tree, rest)
  needed = covering.needed_for(state, tree, backups, at_risk)
  spare = without(backups, needed)
  proof if is_sound {
    covering_the_first_points_is_enough(spare, backups, rest, at_risk, needed, state, tree)
  }

  spare
}

fn all_others(state: State, backups: [Backup]) -> List<Backup> {
  claim if is_valid(state) and are_listed(state, backups) {
    are_listed(state, result)
      and every (_, backup) in state.backups.entries() { result.has(backup) != backups.has(backup) }
  }

  catalog = state.catalog()
  proof if is_valid(state) { the_catalog_lists_each_backup_once(state, catalog) }
  without(catalog, Set.of(backups.map(backup => backup.name)))
}

fn without(backups: [Backup], names: Set<Name>) -> List<Backup> {
  claim if are_oldest_first(backups) { are_oldest_first(result) }
  claim every backup: Backup {
    result.has(backup) == (backups.has(backup) and not names.has(backup.name))
  }

  backups.filter(backup => not names.has(backup.name))
}
