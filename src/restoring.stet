// Plans restores from what's stored, and keeps the protected restore points.
import ./holds
import ./moments
import ./plans { Name, Plan }
import ./positions { Point }
import ./refusal { Refusal }
import ./restorable { can_restore, has_log, is_restorable }
import ./state { State }
import ./tree { Tree }
import ./validity { is_valid }

const max_protected_points = 10_000

pub type Target = point(Point) | moment(Moment)

spec fn Target.means(self, point: Point, state: State) -> Bool {
  match self {
    :point(given) => point == given
    :moment(moment) => moments.was_at(state, point, moment)
  }
}

pub fn plan(state: State, target: Target, now: Moment) -> Plan {
  // The plan is for the target that was asked for, and reaches it from a backup in the catalog.
  claim if succeeds {
    target.means(result.target, state)
      and result.reaches_target(state.tree())
      and state.catalog().has(result.backup)
  }

  // A plan never lists a byte that has been trimmed.
  claim if succeeds {
    every piece in result.pieces {
      every position in piece.start..piece.end { not state.is_trimmed(piece.timeline, position) }
    }
  }

  // There's no plan for a moment that WINDOWS leaves out as unrestorable, or as in the future.
  claim if succeeds and target is :moment(moment) {
    moment <= now + 5m and is_restorable(state, state.tree(), moment)
  }

  // A position is refused only if there's no way to restore it.
  claim if target is :point(given) { succeeds == can_restore(state, state.tree(), given) }

  point = match target {
    :point(given) => given
    :moment(moment) => {
      moments.check_not_future(moment, now)
      moments.point_at(state, moment)
    }
  }

  tree = state.tree()
  found = plans.plan(tree, state.catalog(), point)
  proof plans.pieces_have_just_the_line(found, tree)
  prove state.has_log_for(found) == has_log(state, tree, found.backup.start, point)

  // A plan from any other backup would need all of these pieces too.
  if not state.has_log_for(found) { fail Refusal.trimmed }
  prove can_restore(state, tree, point)
  found
}

// Protects a target that can be restored now, and returns its plan. Protecting it again under the
// same name does nothing.
pub fn protect(edit state: State, name: Name, target: Target, now: Moment) -> Plan {
  // **Late log.** A moment is protected only once nothing more can be written at or before it.
  claim if succeeds and target is :moment(moment) { state.is_settled(moment) }

  // The plan that's returned is saved under that name, and is for the target that was asked for.
  claim if succeeds {
    state.protected.row(name) == result and target.means(result.target, state)
  }

  // A new point's plan reaches its target. A repeat or a refusal changes nothing.
  claim if succeeds and (old state).protected.row(name) is none {
    result.reaches_target((old state).tree()) and changes_only_point(old state, state, name)
  } else {
    identical(state, old state)
  }

  // A position that can be restored is refused only for its name or the quota.
  claim if fails and target is :point(point) and can_restore(state, state.tree(), point) {
    state.protected.row(name) is not none or state.protected.size() >= max_protected_points
  }

  claim if is_valid(old state) { is_valid(state) }

  spec before = state
  if target is :moment(moment) {
    moments.check_not_future(moment, now)  // This refusal comes before `pending`.
    moments.check_settled(state, moment)
  }

  new_plan = plan(state, target, now)
  if state.protected.get(name) is some(existing) {
    if existing.target != new_plan.target { fail Refusal.exists }
    return existing
  }

  if state.protected.size() >= max_protected_points { fail Refusal.full }
  state.protected.insert(name, new_plan)
  prove if is_valid(before) { is_valid(state) } by {
    validity.usable_plans_keep_it_valid(before, state)
  }

  new_plan
}

pub fn protected_plan(state: State, name: Name) -> Plan {
  state.protected.get(name) else fail Refusal.missing
}

pub fn release(edit state: State, name: Name) {
  claim changes_only_point(old state, state, name)
  claim every tree: Tree { holds.are_honored(old state, state, tree) }

  if not state.protected.has(name) { fail Refusal.missing }
  state.protected.remove(name)
}

spec fn changes_only_point(before: State, after: State, name: Name) -> Bool {
  identical(after, State { ..before, protected: after.protected })
    and after.protected.differs_only_at(before.protected, name)
}
