// Keeps the catalog of backups and protected restore points, and plans restores from what's stored.
import ./moments
import ./plans { Backup, Name, Plan }
import ./positions { Point }
import ./refusal { Refusal }
import ./state { State }

const max_backups = 10_000
const max_protected_points = 10_000

pub type Target = point(Point) | moment(Moment)

// Adding the same backup again does nothing.
pub fn add_backup(edit state: State, backup: Backup) {
  if state.backups.get(backup.name) is some(existing) {
    if existing != backup { fail Refusal.exists }
    return
  }

  state.timeline(backup.end.timeline).check_reaches(backup.end.position)
  log_start = state.timeline(1).start
  if backup.start < log_start { fail Refusal.range(log_start, backup.end.position) }
  if state.backups.size() >= max_backups { fail Refusal.full }
  state.backups.insert(backup.name, backup)
}

pub fn forget_backup(edit state: State, name: Name) {
  if not state.backups.has(name) { fail Refusal.missing }
  for row in state.protected.all() {
    if row.value().backup.name == name { fail Refusal.protected(row.key()) }
  }

  state.backups.remove(name)
}

pub fn plan(state: State, target: Target, now: Moment) -> Plan {
  // A plan never lists a byte that has been trimmed.
  claim if succeeds {
    every piece in result.pieces {
      every position in piece.start..piece.end { not state.is_trimmed(piece.timeline, position) }
    }
  }

  point = match target {
    :point(given) => given
    :moment(moment) => {
      moments.check_not_future(moment, now)
      moments.point_at(state, moment)
    }
  }

  found = plans.plan(state.tree(), state.backups.all().values(), point)

  // A plan from any other backup would need all of these pieces too.
  if not state.has_log_for(found) { fail Refusal.trimmed }
  found
}

// Protects a target that can be restored now, and returns its plan. Protecting it again under the
// same name does nothing.
pub fn protect(edit state: State, name: Name, target: Target, now: Moment) -> Plan {
  // **Late log.** A moment is protected only once nothing more can be written at or before it.
  claim if succeeds and target is :moment(moment) { state.is_settled(moment) }

  if target is :moment(moment) {
    moments.check_not_future(moment, now)  // This refusal comes before `pending`.
    moments.check_settled(state, moment)
  }

  new_plan = plan(state, target, now)
  if state.protected.get(name) is some(existing) {
    if existing.target != new_plan.target { fail Refusal.exists }
    return existing
  }

  if state.protected.size() >= max_protected_points { fail Refusal.full }
  state.protected.insert(name, new_plan)
  new_plan
}

pub fn protected_plan(state: State, name: Name) -> Plan {
  state.protected.get(name) else fail Refusal.missing
}

pub fn release(edit state: State, name: Name) {
  if not state.protected.has(name) { fail Refusal.missing }
  state.protected.remove(name)
}
