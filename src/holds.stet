// Keeps the list of periods that have to stay restorable, and says what it means to honor them.
import ./moments { was_at }
import ./periods { end_of_time, has_moment, Period }
import ./plans { Name }
import ./positions { Point, Position, TimelineId }
import ./refusal { Refusal }
import ./restorable { is_restorable, needs_backup }
import ./restoring
import ./state { State }
import ./tree { Tree }
import ./validity { is_valid }
import ./windows

const max_holds = 1_000

// It has no `to` if it has no end.
pub data Hold { from: Moment, to: Moment? } where from < (to else end_of_time)

pub fn Hold.period(self) -> Period {
  // It includes `from` and leaves out `to`. The other claims on holds rest on this.
  claim every moment: Moment {
    if moment < end_of_time {
      result.has(moment) == (@from <= moment and not (@to is some(to) and to <= moment))
    }
  }

  Period { from: @from, to: @to else end_of_time }
}

// Holds a period whose settled moments can all be restored now. Holding it again under the same
// name does nothing.
pub fn add(edit state: State, name: Name, hold: Hold, now: Moment) {
  // It's saved as it was given. A repeat or a refusal changes nothing.
  claim if succeeds { state.holds.row(name) == hold }
  claim if succeeds and (old state).holds.row(name) is none {
    changes_only_hold(old state, state, name)
  } else {
    identical(state, old state)
  }

  // A new hold is accepted exactly when there's room, it starts at a settled moment, and each of
  // its settled moments can be restored.
  claim if is_valid(old state) and (old state).holds.row(name) is none {
    tree = (old state).tree()
    succeeds
      == ((old state).holds.size() < 1_000
        and (old state).is_settled(hold.from)
        and every moment: Moment {
          if hold.period().has(moment) and (old state).is_settled(moment) {
            moment <= now + 5m and is_restorable(old state, tree, moment)
          }
        })
  }

  if state.holds.get(name) is some(existing) {
    if existing != hold { fail Refusal.exists }
    return
  }

  moments.check_not_future(hold.from, now)
  moments.check_settled(state, hold.from)
  latest = state.latest()
  settled = Period { from: hold.from, to: min(hold.period().to, latest) }
  holes = periods.subtract(settled, windows.list(state, now))
  if holes.first() is some(hole) {
    prove has_moment(holes, hole.from)
    _ = restoring.plan(state, :moment(hole.from), now)
    panic("a plan is refused for a settled moment that's in no window")
  }

  if state.holds.size() >= max_holds { fail Refusal.full }
  state.holds.insert(name, hold)
}

pub fn lift(edit state: State, name: Name) {
  claim succeeds == ((old state).holds.row(name) is not none)
  claim state.holds.row(name) is none and changes_only_hold(old state, state, name)

  if not state.holds.has(name) { fail Refusal.missing }
  state.holds.remove(name)
}

spec fn changes_only_hold(before: State, after: State, name: Name) -> Bool {
  identical(after, State { ..before, holds: after.holds })
    and after.holds.differs_only_at(before.holds, name)
}

pub spec fn is_held(state: State, moment: Moment) -> Bool {
  any (_, hold) in state.holds.entries() { hold.period().has(moment) }
}

// Whether a held moment means a point.
pub spec fn is_held_at(state: State, point: Point) -> Bool {
  any moment: Moment { is_held(state, moment) and was_at(state, point, moment) }
}

// Whether each held moment that could be restored before a change still can be.
pub spec fn are_honored(before: State, after: State, tree: Tree) -> Bool {
  every moment: Moment {
    if is_held(before, moment) and is_restorable(before, tree, moment) {
      is_restorable(after, tree, moment)
    }
  }
}

pub spec fn Hold.needs(self, state: State, tree: Tree, backup: Name) -> Bool {
  any moment: Moment, point: Point {
    @period().has(moment)
      and was_at(state, point, moment)
      and needs_backup(state, tree, point, backup)
  }
}

pub fn held_periods(state: State) -> List<Period> {
  claim every moment: Moment { has_moment(result, moment) == is_held(state, moment) }

  state.holds.all().values().map(hold => hold.period())
}

pub fn held_position(state: State, timeline: TimelineId, moment: Moment) -> Position {
  claim if succeeds and moments.was_in_use(state, timeline, moment) {
    was_at(state, Point { timeline, position: result }, moment)
  }

  moments.position_at(state, timeline, moment) else panic("a held moment can always be found")
}
