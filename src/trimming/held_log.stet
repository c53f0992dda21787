// Turns the holds' periods into the stretches of log that a trim has to leave restorable.
import ../holds { held_periods, held_position, is_held }
import ../moments { was_at }
import ../periods { has_moment, Period }
import ../positions { Point, Stretch, TimelineId }
import ../state { State }
import ../stretches { has_point }
import ../validity { is_valid }

// Whether each end of a stretch is what some moment means.
spec fn has_dated_ends(state: State, stretch: Stretch) -> Bool {
  any from: Moment, to: Moment {
    was_at(state, stretch.first_point(), from) and was_at(state, stretch.last_point(), to)
  }
}

// For each hold and each timeline, returns the first and last positions that its moments mean.
pub fn held_stretches(state: State) -> List<Stretch> {
  claim if succeeds and is_valid(state) {
    (every stretch in result { has_dated_ends(state, stretch) })
      and every moment: Moment, point: Point {
        if is_held(state, moment) and was_at(state, point, moment) { has_point(result, point) }
      }
  }

  held = held_periods(state)
  var found = List<Stretch>()
  for index in 0..state.newest() {
    invariant if is_valid(state) {
      (every stretch in found { has_dated_ends(state, stretch) })
        and every moment: Moment, point: Point {
          if point.timeline <= index and has_moment(held, moment) and was_at(state, point, moment) {
            has_point(found, point)
          }
        }
    }

    found += stretches_on(state, index + 1, held)
  }

  found
}

fn stretches_on(state: State, timeline: TimelineId, held: [Period]) -> List<Stretch> {
  claim if succeeds and is_valid(state) {
    (every stretch in result { has_dated_ends(state, stretch) })
      and every moment: Moment, point: Point {
        if point.timeline == timeline
            and has_moment(held, moment)
            and was_at(state, point, moment) {
          has_point(result, point)
        }
      }
  }

  in_use = moments.period_in_use(state, timeline) else return []

  // Long holds have most timelines in common, and each position is looked up on disk.
  parts = periods.parts_within(in_use, held)
  var found = List<Stretch>()
  for index, part in parts {
    invariant if is_valid(state) {
      (every stretch in found { has_dated_ends(state, stretch) })
        and every moment: Moment, point: Point {
          if has_moment(parts[..index], moment) and was_at(state, point, moment) {
            has_point(found, point)
          }
        }
    }

    first = held_position(state, timeline, part.from)
    last = held_position(state, timeline, part.to - 1us)
    found.push(Stretch { timeline, first, last })
  }

  found
}
