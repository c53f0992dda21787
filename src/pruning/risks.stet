// Finds the points that a prune has to leave restorable, and that only its candidates restore.
import ../holds { held_periods, held_position, is_held, is_held_at }
import ../moments
import ../periods { has_moment, Period }
import ../plans { Backup }
import ../positions { Point, Stretch }
import ../restorable { can_restore, can_restore_from }
import ../state { State }
import ../stretches { has_point }
import ../tree { Tree }
import ../validity { is_valid }
import ../ways { is_on_its_way }

// Whether a point is the newest timeline's end, or on the way of a standby whose report stands.
pub spec fn is_live(state: State, tree: Tree, point: Point) -> Bool {
  tree.is_tip(point)
    or any (_, report) in state.standbys.entries() { is_on_its_way(tree, report, point) }
}

pub spec fn must_stay_restorable(state: State, tree: Tree, point: Point) -> Bool {
  is_held_at(state, point) or is_live(state, tree, point)
}

pub spec fn is_at_risk(state: State, tree: Tree, rest: [Backup], point: Point) -> Bool {
  must_stay_restorable(state, tree, point)
    and can_restore(state, tree, point)
    and not can_restore_from(state, tree, rest, point)
}

// Whether these points are at risk, and any other that is has whole log from one of them.
pub spec fn are_first_at_risk(firsts: [Point], state: State, tree: Tree, rest: [Backup]) -> Bool {
  (every first in firsts { is_at_risk(state, tree, rest, first) }) and every point: Point {
    if is_at_risk(state, tree, rest, point) { follows_one_of(firsts, state, point) }
  }
}

spec fn follows_one_of(firsts: [Point], state: State, point: Point) -> Bool {
  any first in firsts {
    first.timeline == point.timeline and stretches.follows_whole_log(state, point, first.position)
  }
}

// Returns points that must stay restorable, and would be lost if only `rest` were left in the
// catalog. It has just the first of each kind in a stretch, since whatever restores that restores
// the others.
pub fn points_at_risk(state: State, tree: Tree, rest: [Backup]) -> List<Point> {
  spec is_sound = is_valid(state) and state.has_tree(tree) and stretches.are_in_bounds(tree, rest)
  claim if is_sound { succeeds and are_first_at_risk(result, state, tree, rest) }

  exposed = stretches.restorable_only_from(state, tree, state.catalog(), rest)
  first_held_points(state, exposed) + first_live_points(state, tree, exposed)
}

// Returns the first point of each stretch that a held moment means.
fn first_held_points(state: State, stored: [Stretch]) -> List<Point> {
  spec is_sound = is_valid(state) and every stretch in stored { state.has_all_of(stretch) }
  claim if is_sound {
    succeeds
      and (every first in result { has_point(stored, first) and is_held_at(state, first) })
      and every point: Point {
        if has_point(stored, point) and is_held_at(state, point) {
          follows_one_of(result, state, point)
        }
      }
  }

  held = held_periods(state)
  if held.is_empty() { return [] }  // Dating a stretch reads the disk.

  var points = List<Point>()
  for stretch in stored {
    if first_held_point(state, stretch, held) is some(point) { points.push(point) }
  }

  points
}

fn first_held_point(state: State, stretch: Stretch, held: [Period]) -> Point? {
  spec is_sound = is_valid(state)
    and state.has_all_of(stretch)
    and every moment: Moment { has_moment(held, moment) == is_held(state, moment) }
  claim if is_sound {
    succeeds and if result is some(first) { stretch.has(first) and is_held_at(state, first) }
  }

  claim every point: Point {
    if is_sound and stretch.has(point) and is_held_at(state, point) {
      succeeds and result is some(first) and first.position <= point.position
    }
  }

  period = try moments.period_at(state, stretch)
  moment = try periods.first_within(period, held)
  Point { timeline: stretch.timeline, position: held_position(state, stretch.timeline, moment) }
}

fn first_live_points(state: State, tree: Tree, stored: [Stretch]) -> List<Point> {
  claim if every stretch in stored { tree.has_stretch(stretch) and state.is_untrimmed(stretch) } {
    (every first in result { has_point(stored, first) and is_live(state, tree, first) })
      and every point: Point {
        if has_point(stored, point) and is_live(state, tree, point) {
          follows_one_of(result, state, point)
        }
      }
  }

  var points = ways.first_points_in(tree, state.standbys.all().values(), stored)
  tip = tree.tip()
  if stored.any(stretch => stretch.has(tip)) { points.push(tip) }
  points
}
