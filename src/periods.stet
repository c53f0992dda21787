// Treats a list of periods as a set of moments. They may overlap, and be in any order.

// The moments from `from` up to, but not including, `to`.
pub data Period { from: Moment, to: Moment } where from < to

// Stands for no end. It's thousands of years after the last time that a request can name.
pub const end_of_time: Moment = Moment.from_seconds(500_000_000_000)

// Returns none unless `to` is after `from`.
pub fn between(from: Moment, to: Moment) -> Period? {
  if from < to { Period { from, to } } else { none }
}

pub fn Period.overlaps(self, other: Period) -> Bool { @from < other.to and other.from < @to }

pub fn Period.within(self, other: Period) -> Period? {
  between(max(@from, other.from), min(@to, other.to))
}

// Returns what's left of a period once the holes are cut out of it, as the fewest periods, in
// order.
pub fn subtract(whole: Period, holes: [Period]) -> List<Period> {
  sorted = holes.filter(hole => hole.overlaps(whole)).sorted_by(hole => hole.from)
  var left = List<Period>(), next = whole.from
  for hole in sorted {
    if next < hole.from { left.push(Period { from: next, to: hole.from }) }
    next = max(next, hole.to)
  }

  if next < whole.to { left.push(Period { ..whole, from: next }) }
  left
}

// Returns the moments of `whole` that are in any of the parts, as the fewest periods, in order.
pub fn merge(whole: Period, parts: [Period]) -> List<Period> {
  subtract(whole, subtract(whole, parts))
}
