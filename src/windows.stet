// Works out which moments can be restored.
import ./moments { was_at }
import ./periods { end_of_time, has_moment, Period }
import ./positions { Point, Stretch }
import ./restorable { is_restorable }
import ./state { State }
import ./stretches { has_point }
import ./tree { Tree }
import ./validity { is_valid }

// Returns the longest unbroken periods of settled moments that can be restored, oldest first.
pub fn list(state: State, now: Moment) -> List<Period> {
  // **Windows.** They have each settled moment that can be restored, and no other moment.
  claim if is_valid(state) {
    tree = state.tree()
    succeeds and periods.are_apart(result) and every moment: Moment {
      has_moment(result, moment)
        == (state.is_settled(moment) and moment <= now + 5m and is_restorable(state, tree, moment))
    }
  }

  if state.newest() == 0 { return [] }

  // The follower's clock is only behind `latest` if it has been set back.
  end = min(state.latest(), moments.first_future(now))
  settled = periods.between(state.timeline(1).began, end) else return []
  periods.merge(settled, restorable_periods(state, state.tree()))
}

fn restorable_periods(state: State, tree: Tree) -> List<Period> {
  claim if is_valid(state) and state.has_tree(tree) {
    succeeds and every moment: Moment {
      has_moment(result, moment) == (moment < end_of_time and is_restorable(state, tree, moment))
    }
  }

  periods_at(state, stretches.restorable(state, tree, state.catalog()))
}

// Returns the moments that mean a position in any of these stretches.
pub fn periods_at(state: State, stored: [Stretch]) -> List<Period> {
  spec is_sound = is_valid(state) and every stretch in stored { state.has_all_of(stretch) }
  claim if is_sound {
    succeeds and every moment: Moment {
      has_moment(result, moment)
        == (moment < end_of_time
          and any point: Point { has_point(stored, point) and was_at(state, point, moment) })
    }
  }

  var found = List<Period>()
  for stretch in stored {
    if moments.period_at(state, stretch) is some(period) { found.push(period) }
  }

  found
}
