// A standby's *way* is each point that it would pass as it rewinds and catches up. TRIM and PRUNE
// both have to leave those restorable.
import ./positions { Point, Position, Stretch }
import ./stretches { has_point }
import ./tree { owners_have_the_same_past, Tree }

// Whether a standby is at a point, or would pass it as it rewinds and catches up.
pub spec fn is_on_its_way(tree: Tree, report: Point, point: Point) -> Bool {
  own = tree.timelines.get(report.timeline - 1) else return false
  reached = Point { ..report, position: min(report.position, own.end) }
  is_own = point.position <= reached.position and tree.has_same_past(point, reached.timeline)
  tree.has(point)
    and not tree.is_kept(reached, point.position)
    and (is_own or tree.has_same_past(point, tree.timelines.size))
}

// A standby's way has the position that it reported, and all those in the pieces that REWIND lists.
pub proof fn its_way_leaves_nothing_out(tree: Tree, report: Point) {
  require tree.timelines.get(report.timeline - 1) is some(own) and own.start <= report.position

  claim is_on_its_way(tree, report, tree.within_log(report))
  claim if tree.rewind(report) returns advice {
    every piece in advice.missed {
      every position in piece.start..=piece.end {
        is_on_its_way(tree, report, Point { timeline: piece.timeline, position })
      }
    }
  }

  owners_have_the_same_past(tree, tree.timelines.size)
}

pub spec fn is_on_a_way(tree: Tree, reports: [Point], point: Point) -> Bool {
  any report in reports { is_on_its_way(tree, report, point) }
}

// Returns the first point of each stretch that's on some standby's way.
pub fn first_points_in(tree: Tree, reports: [Point], within: [Stretch]) -> List<Point> {
  spec is_sound = every stretch in within { tree.has_stretch(stretch) }
  claim every first in result {
    if is_sound {
      has_point(within, first) and is_on_a_way(tree, reports, first)
    }
  }

  claim every stretch in within {
    every point: Point {
      if is_sound and stretch.has(point) and is_on_a_way(tree, reports, point) {
        any first in result { stretch.has(first) and first.position <= point.position }
      }
    }
  }

  if reports.is_empty() { return [] }

  ways = Ways(tree, reports)
  within.filter_map(stretch => ways.first_in(tree, stretch))
}

// Following each standby's way would take too long when there are thousands, so this takes them all
// together. Between them they pass each point that leads to one of them or to the primary, from the
// lowest `keep` position on.
type Ways { lowest_keep: Position, ends: List<Point> }

spec fn Ways.has(self, tree: Tree, point: Point) -> Bool {
  @lowest_keep <= point.position and any end in @ends { is_in_past_of(tree, point, end) }
}

spec fn is_in_past_of(tree: Tree, point: Point, end: Point) -> Bool {
  point.position <= end.position and tree.has_same_past(point, end.timeline)
}

fn Ways.new(tree: Tree, reports: [Point]) -> Ways {
  require not reports.is_empty()

  claim every end in result.ends { tree.has(end) }
  claim every point: Point {
    if tree.has(point) { result.has(tree, point) == is_on_a_way(tree, reports, point) }
  }

  tip = tree.tip()
  reached = reports.map(report => tree.within_log(report))
  keeps = reached.map(end => tree.shared_until(end, tip.timeline))
  Ways { lowest_keep: keeps.min() else panic("there's a report"), ends: reached + [tip] }
}

fn Ways.first_in(self, tree: Tree, stretch: Stretch) -> Point? {
  spec is_sound = tree.has_stretch(stretch) and every end in @ends { tree.has(end) }
  claim if is_sound and result is some(first) { stretch.has(first) and @has(tree, first) }
  claim every point: Point {
    if is_sound and stretch.has(point) and @has(tree, point) {
      result is some(first) and first.position <= point.position
    }
  }

  first = Point { timeline: stretch.timeline, position: max(stretch.first, @lowest_keep) }
  if stretch.has(first) and is_in_past_of_any(tree, first, @ends) { first } else { none }
}

fn is_in_past_of_any(tree: Tree, point: Point, ends: [Point]) -> Bool {
  claim if tree.has(point) and every end in ends { tree.has(end) } {
    result == any end in ends { is_in_past_of(tree, point, end) }
  }

  past = tree.past_of(point)
  ends.any(end => point.position <= end.position and past.is_shared_by(end.timeline))
}
