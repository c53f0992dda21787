// Adds base backups to the catalog, and forgets those that no protected point or hold needs.
part proofs/catalog

import ./holds
import ./moments { was_at }
import ./periods { end_of_time, has_moment, Period }
import ./plans { Backup, Name }
import ./positions { Point }
import ./refusal { Refusal }
import ./restorable { can_restore, needs_backup }
import ./state { State }
import ./stretches { has_point }
import ./tree { Tree }
import ./validity { is_valid }
import ./windows

const max_backups = 10_000

// Adding the same backup again does nothing.
pub fn add_backup(edit state: State, backup: Backup) {
  claim changes_only_backup(old state, state, backup.name)
  claim if succeeds { state.backups.row(backup.name) == backup }

  if state.backups.get(backup.name) is some(existing) {
    if existing != backup { fail Refusal.exists }
    return
  }

  state.timeline(backup.end.timeline).check_reaches(backup.end.position)
  log_start = state.timeline(1).start
  if backup.start < log_start { fail Refusal.range(log_start, backup.end.position) }
  if state.backups.size() >= max_backups { fail Refusal.full }
  state.backups.insert(backup.name, backup)
}

pub fn forget_backup(edit state: State, name: Name) {
  claim changes_only_backup(old state, state, name)

  // **Holds.** Each held moment that could be restored still can be.
  claim if is_valid(old state) { holds.are_honored(old state, state, (old state).tree()) }

  // A backup is refused only if a protected point or a hold needs it.
  claim if fails and is_valid(state) and state.backups.row(name) is not none {
    tree = state.tree()
    (any (_, kept) in state.protected.entries() { kept.backup.name == name })
      or any (_, hold) in state.holds.entries() { hold.needs(state, tree, name) }
  }

  spec before = state
  if not state.backups.has(name) { fail Refusal.missing }
  for row in state.protected.all() {
    invariant every point: Name {
      if state.protected.row(point)?.backup.name == name { _rest.rows_left().has(point) }
    }

    if row.value().backup.name == name { fail Refusal.protected(row.key()) }
  }

  if first_hold_to_need(state, name) is some(hold) { fail Refusal.held(hold) }
  state.backups.remove(name)
  proof if is_valid(before) {
    forgetting_takes_what_needed_it(before, state, before.tree(), name)
  }
}

spec fn changes_only_backup(before: State, after: State, name: Name) -> Bool {
  identical(after, State { ..before, backups: after.backups })
    and after.backups.differs_only_at(before.backups, name)
}

// Returns the first hold that has a moment, settled or not, which only this backup restores.
fn first_hold_to_need(state: State, backup: Name) -> Name? {
  claim if is_valid(state) {
    tree = state.tree()
    succeeds and match result {
      some(name) => state.holds.row(name) is some(hold) and hold.needs(state, tree, backup)
      none => every (_, hold) in state.holds.entries() { not hold.needs(state, tree, backup) }
    }
  }

  if state.holds.size() == 0 { return none }

  lost = periods_that_need(state, state.tree(), backup)
  (name, _) = try state.holds.all()
    .to_list()
    .first_where(((_, hold)) => { periods.overlaps(hold.period(), lost) })

  name
}

fn periods_that_need(state: State, tree: Tree, name: Name) -> List<Period> {
  claim if is_valid(state) and state.has_tree(tree) {
    succeeds and every moment: Moment {
      has_moment(result, moment)
        == (moment < end_of_time and any point: Point {
          was_at(state, point, moment) and needs_backup(state, tree, point, name)
        })
    }
  }

  backups = state.catalog()
  rest = backups.filter(backup => backup.name != name)
  lost = stretches.restorable_only_from(state, tree, backups, rest)
  prove if is_valid(state) and state.has_tree(tree) {
    stretches.are_in_bounds(tree, backups) and stretches.are_in_bounds(tree, rest)
  }

  prove if is_valid(state) and state.has_tree(tree) {
    every point: Point {
      has_point(lost, point) == needs_backup(state, tree, point, name)
    }
  }

  windows.periods_at(state, lost)
}
