// Keeps the list of periods that have to stay restorable.
import ./moments
import ./periods { end_of_time, Period }
import ./plans { Name }
import ./positions { Position, Stretch, TimelineId }
import ./refusal { Refusal }
import ./restoring
import ./state { State }
import ./stretches
import ./validity { is_valid }
import ./windows { is_restorable }

const max_holds = 1_000

// It has no `to` if it has no end.
pub data Hold { from: Moment, to: Moment? } where from < (to else end_of_time)

pub fn Hold.period(self) -> Period { Period { from: @from, to: @to else end_of_time } }

// Holds a period whose settled moments can all be restored now. Holding it again under the same
// name does nothing.
pub fn add(edit state: State, name: Name, hold: Hold, now: Moment) {
  // It's saved as it was given. A repeat or a refusal changes nothing.
  claim if succeeds { state.holds.row(name) == hold }
  claim if succeeds and (old state).holds.row(name) is none {
    changes_only_hold(old state, state, name)
  } else {
    identical(state, old state)
  }

  // A new hold is accepted exactly when there's room, it starts at a settled moment, and each of
  // its settled moments can be restored.
  claim if is_valid(old state) and (old state).holds.row(name) is none {
    tree = (old state).tree()
    succeeds
      == ((old state).holds.size() < 1_000
        and (old state).is_settled(hold.from)
        and every moment: Moment {
          if hold.period().has(moment) and (old state).is_settled(moment) {
            moment <= now + 5m and is_restorable(old state, tree, moment)
          }
        })
  }

  if state.holds.get(name) is some(existing) {
    if existing != hold { fail Refusal.exists }
    return
  }

  moments.check_not_future(hold.from, now)
  moments.check_settled(state, hold.from)
  latest = state.timeline(state.newest()).latest
  settled = Period { from: hold.from, to: min(hold.period().to, latest) }
  holes = periods.subtract(settled, windows.list(state, now))
  if holes.first() is some(hole) {
    prove periods.has_moment(holes, hole.from)
    _ = restoring.plan(state, :moment(hole.from), now)
    panic("a plan is refused for a settled moment that's in no window")
  }

  if state.holds.size() >= max_holds { fail Refusal.full }
  state.holds.insert(name, hold)
}

pub fn lift(edit state: State, name: Name) {
  claim succeeds == ((old state).holds.row(name) is not none)
  claim state.holds.row(name) is none and changes_only_hold(old state, state, name)

  if not state.holds.has(name) { fail Refusal.missing }
  state.holds.remove(name)
}

spec fn changes_only_hold(before: State, after: State, name: Name) -> Bool {
  identical(after, State { ..before, holds: after.holds })
    and after.holds.differs_only_at(before.holds, name)
}

// Returns the first hold that has a moment, settled or not, which only this backup restores.
pub fn first_to_need(state: State, backup: Name) -> Name? {
  if state.holds.size() == 0 { return none }

  lost = windows.periods_at(
    state,
    stretches.restorable_only_from(state, state.tree(), state.catalog(), backup),
  )
  for (name, hold) in state.holds.all().to_list() {
    if lost.any(period => period.overlaps(hold.period())) { return name }
  }

  none
}

pub fn held_periods(state: State) -> List<Period> {
  state.holds.all().values().map(hold => hold.period())
}

// For each hold and each timeline, returns the first and last positions that its moments mean.
pub fn held_stretches(state: State) -> List<Stretch> {
  held = held_periods(state)
  var found = List<Stretch>()
  for timeline in 1..=state.newest() {
    in_use = moments.period_in_use(state, timeline) else continue

    // Long holds have most timelines in common, and each position is looked up on disk.
    for period in Set.of(held.filter_map(whole => whole.within(in_use))) {
      first = held_position(state, timeline, period.from)
      last = held_position(state, timeline, period.to - 1us)
      found.push(Stretch { timeline, first, last })
    }
  }

  found
}

fn held_position(state: State, timeline: TimelineId, moment: Moment) -> Position {
  moments.position_at(state, timeline, moment) else panic("a held moment can always be found")
}
