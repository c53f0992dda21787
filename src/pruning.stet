// Takes the old backups out of the catalog, all in one change.
import ./covering
import ./holds
import ./plans { Backup, Name }
import ./state { State }

pub type KeepCount = Int where 1 <= it <= 10_000

// Forgets each backup but the newest `count`, oldest first, unless a protected point or a hold
// needs it. Returns those that it took out.
pub fn prune(edit state: State, count: KeepCount) -> List<Backup> {
  backups = oldest_first(state.catalog())
  if backups.size <= count { return [] }

  unprotected = without_protected(state, backups[..backups.size - count])
  pruned = without_held(state, unprotected)
  for backup in pruned { state.backups.remove(backup.name) }
  pruned
}

fn oldest_first(backups: [Backup]) -> List<Backup> {
  backups.sorted_by(
    backup => (backup.end.timeline, backup.end.position, backup.start, backup.name[..])
  )
}

fn without_protected(state: State, backups: [Backup]) -> List<Backup> {
  protected = Set.of(state.protected.all().map(row => row.value().backup.name))
  without(backups, protected)
}

// Leaves out those that the holds would need, if these were forgotten in turn.
fn without_held(state: State, backups: [Backup]) -> List<Backup> {
  if state.holds.size() == 0 { return backups }

  tree = state.tree()
  rest = without(state.catalog(), Set.of(backups.map(backup => backup.name)))
  at_risk = holds.points_at_risk(state, tree, rest)
  without(backups, covering.needed_for(state, tree, backups, at_risk))
}

fn without(backups: [Backup], names: Set<Name>) -> List<Backup> {
  backups.filter(backup => not names.has(backup.name))
}
