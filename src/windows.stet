// Works out which moments can be restored.
import ./moments
import ./periods { Period }
import ./state { State }
import ./stretches

// Returns the longest unbroken periods of settled moments that can be restored, oldest first.
pub fn list(state: State, now: Moment) -> List<Period> {
  if state.newest() == 0 { return [] }

  // The follower's clock is only behind `latest` if it has been set back.
  end = min(state.timeline(state.newest()).latest, moments.first_future(now))
  settled = periods.between(state.timeline(1).began, end) else return []
  restorable = stretches.restorable(state, state.tree(), state.catalog())
  periods.merge(settled, restorable.filter_map(stretch => moments.period_at(state, stretch)))
}
