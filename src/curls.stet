// Finds where a walk turned, if its path curls back toward home from the far point.
import ./profile { Profile }
import ./track { Fix }

// The route passes the far point wherever it comes within this many meters. Either way may cut the
// corner there.
const passing_distance = 25.0

// The two ways are compared for this many of the profile's points on each side of a turn.
const compared_points = 20

// One way may be a little longer than the other, so the tip is only known to be fewer than this
// many points from where they match best.
const tip_margin = 3

// Two points that are no more than this many meters apart are on the same path.
const same_path = 15.0

// Returns the fix at the end of the curl, or none if the walk turns at `far`. `whole` is the
// profile of all the fixes.
pub fn tip(fixes: [Fix], whole: Profile, far: Size) -> Size? {
  place = fixes[far].position
  first = try whole.positions.find_where(other => place.distance_to(other) <= passing_distance)
  last = try whole.positions.find_last_where(other => place.distance_to(other) <= passing_distance)
  count = max(last - first + 1 - 2 * tip_margin, 0)
  between = List.filled_by(count, at => first + tip_margin + at)
  best = try between.min_by(point => mismatch(whole, point))

  points = nearest_points(fixes, whole)
  behind = whole.positions[best - tip_margin].toward(whole.positions[best + tip_margin], 0.5)
  start = points.partition_point(point => point <= best - tip_margin)
  end = points.partition_point(point => point < best + tip_margin)
  turn = start + (try fixes[start..end].find_max_by(fix => fix.position.distance_to(behind)))
  if fixes[turn].distance_to(fixes[far]) <= same_path { return none }

  // A walk that turns at its far point passes every other place both before it and after it.
  reached = Fix { position: fixes[turn].position, height: whole.heights[points[turn]] }
  (from, to) = if turn < far { (points[far] + 1, whole.last() + 1) } else { (0, points[far]) }
  for point in from..to {
    if separation(fix_at(whole, point), reached) <= same_path { return none }
  }

  turn
}

// The mean meters between the two ways, if the walk had turned at this point.
fn mismatch(route: Profile, turn: Size) -> F64 {
  count = min(compared_points, min(turn, route.last() - turn))
  var total = 0.0
  for away in 1..=count {
    total += separation(fix_at(route, turn - away), fix_at(route, turn + away))
  }

  total / F64(count)
}

fn fix_at(route: Profile, point: Size) -> Fix {
  Fix { position: route.positions[point], height: route.heights[point] }
}

// The meters along the ground and in height, added together.
fn separation(one: Fix, other: Fix) -> F64 {
  one.distance_to(other) + F64((one.height - other.height).abs()) / 100.0
}

// The point of the profile that's nearest to each fix, along the route.
fn nearest_points(fixes: [Fix], route: Profile) -> List<Int> {
  spacing = track.length(fixes) / F64(route.last())
  var points: List<Int> = [0], walked = 0.0
  for at in 1..fixes.size {
    walked += fixes[at - 1].distance_to(fixes[at])
    points.push((walked / spacing).round().to_int() else panic("a route is finite"))
  }

  points
}
