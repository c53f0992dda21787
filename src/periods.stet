// Treats a list of periods as a set of moments. They may overlap, and be in any order.

// The moments from `from` up to, but not including, `to`.
pub data Period { from: Moment, to: Moment } where from < to

// Stands for no end. It's thousands of years after the last time that a request can name.
pub const end_of_time: Moment = Moment.checked_from_micros(1 << 59) else panic("the last Moment")

// Returns none unless `to` is after `from`.
pub fn between(from: Moment, to: Moment) -> Period? {
  if from < to { Period { from, to } } else { none }
}

pub spec fn Period.has(self, moment: Moment) -> Bool { @from <= moment < @to }

pub spec fn has_moment(periods: [Period], moment: Moment) -> Bool {
  any period in periods { period.has(moment) }
}

// Whether the periods are in order, and no two of them touch.
pub spec fn are_apart(periods: [Period]) -> Bool {
  every index in 1..periods.size { periods[index - 1].to < periods[index].from }
}

// Whether a period shares a moment with any of the others.
pub fn overlaps(period: Period, others: [Period]) -> Bool {
  claim result == any moment: Moment { period.has(moment) and has_moment(others, moment) }

  others.any(other => share_a_moment(period, other))
}

fn share_a_moment(a: Period, b: Period) -> Bool { a.from < b.to and b.from < a.to }

// Returns the part of each period that's within `whole`. Equal parts are listed once.
pub fn parts_within(whole: Period, periods: [Period]) -> List<Period> {
  claim every moment: Moment {
    has_moment(result, moment) == (whole.has(moment) and has_moment(periods, moment))
  }

  parts =
    periods.filter_map(period => between(max(period.from, whole.from), min(period.to, whole.to)))
  Set.of(parts).into_list()
}

// Returns the earliest moment of `whole` that's in any of the periods.
pub fn first_within(whole: Period, periods: [Period]) -> Moment? {
  claim if result is some(first) { whole.has(first) and has_moment(periods, first) }
  claim every moment: Moment {
    if whole.has(moment) and has_moment(periods, moment) {
      result is some(first) and first <= moment
    }
  }

  periods
    .filter(period => share_a_moment(whole, period))
    .map(period => max(period.from, whole.from))
    .min()
}

// Returns what's left of a period once the holes are cut out of it, as the fewest periods, in
// order.
pub fn subtract(whole: Period, holes: [Period]) -> List<Period> {
  claim are_apart(result)
  claim every moment: Moment {
    has_moment(result, moment) == (whole.has(moment) and not has_moment(holes, moment))
  }

  sorted = holes.filter(hole => share_a_moment(whole, hole)).sorted_by(hole => hole.from)
  var left = List<Period>(), next = whole.from
  for index, hole in sorted {
    invariant whole.from <= next and are_apart(left)
    invariant every period in left {
      whole.from <= period.from and period.to <= whole.to and period.to < next
    }

    invariant every earlier in sorted[..index] { earlier.to <= next }
    invariant every moment: Moment {
      if whole.from <= moment < next { has_moment(left, moment) != has_moment(sorted, moment) }
    }

    if next < hole.from { left.push(Period { from: next, to: hole.from }) }
    next = max(next, hole.to)
  }

  if next < whole.to { left.push(Period { ..whole, from: next }) }
  left
}

// Returns the moments of `whole` that are in any of the parts, as the fewest periods, in order.
pub fn merge(whole: Period, parts: [Period]) -> List<Period> {
  subtract(whole, subtract(whole, parts))
}
