// Takes the old backups out of the catalog, all in one change.
import ./plans { Backup }
import ./refusal { Refusal }
import ./restoring
import ./state { State }

pub type KeepCount = Int where 1 <= it <= 10_000

// Forgets each backup but the newest `count`, oldest first, unless a protected point or a hold
// needs it. Returns those that it took out.
pub fn prune(edit state: State, count: KeepCount) -> List<Backup> {
  backups = oldest_first(state.catalog())
  if backups.size <= count { return [] }

  var pruned = List<Backup>()
  for backup in backups[..backups.size - count] {
    restoring.forget_backup(edit state, backup.name) catch Refusal(:protected(_) | :held(_)) {
      continue
    }

    pruned.push(backup)
  }

  pruned
}

fn oldest_first(backups: [Backup]) -> List<Backup> {
  backups.sorted_by(
    backup => (backup.end.timeline, backup.end.position, backup.start, backup.name[..])
  )
}
