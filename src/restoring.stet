// Keeps the catalog of backups and protected restore points, and plans restores from what's stored.
import ./holds
import ./moments
import ./plans { Backup, Name, Plan }
import ./positions { Point }
import ./refusal { Refusal }
import ./restorable { can_restore, has_log, is_restorable }
import ./state { State }
import ./tree { Tree }
import ./validity { is_valid }

const max_backups = 10_000
const max_protected_points = 10_000

pub type Target = point(Point) | moment(Moment)

spec fn Target.means(self, point: Point, state: State) -> Bool {
  match self {
    :point(given) => point == given
    :moment(moment) => moments.was_at(state, point, moment)
  }
}

// Adding the same backup again does nothing.
pub fn add_backup(edit state: State, backup: Backup) {
  claim changes_only_backup(old state, state, backup.name)
  claim if succeeds { state.backups.row(backup.name) == backup }

  if state.backups.get(backup.name) is some(existing) {
    if existing != backup { fail Refusal.exists }
    return
  }

  state.timeline(backup.end.timeline).check_reaches(backup.end.position)
  log_start = state.timeline(1).start
  if backup.start < log_start { fail Refusal.range(log_start, backup.end.position) }
  if state.backups.size() >= max_backups { fail Refusal.full }
  state.backups.insert(backup.name, backup)
}

pub fn forget_backup(edit state: State, name: Name) {
  claim changes_only_backup(old state, state, name)

  // **Holds.** Each held moment that could be restored still can be.
  claim if is_valid(old state) { holds.are_honored(old state, state, (old state).tree()) }

  // A backup is refused only if a protected point or a hold needs it.
  claim if fails and is_valid(state) and state.backups.row(name) is not none {
    tree = state.tree()
    (any (_, kept) in state.protected.entries() { kept.backup.name == name })
      or any (_, hold) in state.holds.entries() { hold.needs(state, tree, name) }
  }

  spec before = state
  if not state.backups.has(name) { fail Refusal.missing }
  for row in state.protected.all() {
    invariant every point: Name {
      if state.protected.row(point)?.backup.name == name { _rest.rows_left().has(point) }
    }

    if row.value().backup.name == name { fail Refusal.protected(row.key()) }
  }

  if holds.first_to_need(state, name) is some(hold) { fail Refusal.held(hold) }
  state.backups.remove(name)
  proof if is_valid(before) {
    holds.forgetting_takes_what_needed_it(before, state, before.tree(), name)
  }
}

spec fn changes_only_backup(before: State, after: State, name: Name) -> Bool {
  identical(after, State { ..before, backups: after.backups })
    and after.backups.differs_only_at(before.backups, name)
}

pub fn plan(state: State, target: Target, now: Moment) -> Plan {
  // The plan is for the target that was asked for, and reaches it from a backup in the catalog.
  claim if succeeds {
    target.means(result.target, state)
      and result.reaches_target(state.tree())
      and state.catalog().has(result.backup)
  }

  // A plan never lists a byte that has been trimmed.
  claim if succeeds {
    every piece in result.pieces {
      every position in piece.start..piece.end { not state.is_trimmed(piece.timeline, position) }
    }
  }

  // There's no plan for a moment that WINDOWS leaves out as unrestorable, or as in the future.
  claim if succeeds and target is :moment(moment) {
    moment <= now + 5m and is_restorable(state, state.tree(), moment)
  }

  // A position is refused only if there's no way to restore it.
  claim if target is :point(given) { succeeds == can_restore(state, state.tree(), given) }

  point = match target {
    :point(given) => given
    :moment(moment) => {
      moments.check_not_future(moment, now)
      moments.point_at(state, moment)
    }
  }

  tree = state.tree()
  found = plans.plan(tree, state.catalog(), point)
  proof plans.pieces_have_just_the_line(found, tree)
  prove state.has_log_for(found) == has_log(state, tree, found.backup.start, point)

  // A plan from any other backup would need all of these pieces too.
  if not state.has_log_for(found) { fail Refusal.trimmed }
  prove can_restore(state, tree, point)
  found
}

// Protects a target that can be restored now, and returns its plan. Protecting it again under the
// same name does nothing.
pub fn protect(edit state: State, name: Name, target: Target, now: Moment) -> Plan {
  // **Late log.** A moment is protected only once nothing more can be written at or before it.
  claim if succeeds and target is :moment(moment) { state.is_settled(moment) }

  // The plan that's returned is saved under that name, and is for the target that was asked for.
  claim if succeeds {
    state.protected.row(name) == result and target.means(result.target, state)
  }

  // A new point's plan reaches its target. A repeat or a refusal changes nothing.
  claim if succeeds and (old state).protected.row(name) is none {
    result.reaches_target((old state).tree()) and changes_only_point(old state, state, name)
  } else {
    identical(state, old state)
  }

  // A position that can be restored is refused only for its name or the quota.
  claim if fails and target is :point(point) and can_restore(state, state.tree(), point) {
    state.protected.row(name) is not none or state.protected.size() >= max_protected_points
  }

  claim if is_valid(old state) { is_valid(state) }

  spec before = state
  if target is :moment(moment) {
    moments.check_not_future(moment, now)  // This refusal comes before `pending`.
    moments.check_settled(state, moment)
  }

  new_plan = plan(state, target, now)
  if state.protected.get(name) is some(existing) {
    if existing.target != new_plan.target { fail Refusal.exists }
    return existing
  }

  if state.protected.size() >= max_protected_points { fail Refusal.full }
  state.protected.insert(name, new_plan)
  prove if is_valid(before) { is_valid(state) } by {
    validity.usable_plans_keep_it_valid(before, state)
  }

  new_plan
}

pub fn protected_plan(state: State, name: Name) -> Plan {
  state.protected.get(name) else fail Refusal.missing
}

pub fn release(edit state: State, name: Name) {
  claim changes_only_point(old state, state, name)
  claim every tree: Tree { holds.are_honored(old state, state, tree) }

  if not state.protected.has(name) { fail Refusal.missing }
  state.protected.remove(name)
}

spec fn changes_only_point(before: State, after: State, name: Name) -> Bool {
  identical(after, State { ..before, protected: after.protected })
    and after.protected.differs_only_at(before.protected, name)
}
