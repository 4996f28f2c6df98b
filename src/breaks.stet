// Finds the breaks in a recording, where a straight line stands for a way that wasn't recorded.
import ./strays
import ./track { Fix }

// A break is over this many meters along the ground.
const break_distance = 500.0

spec fn is_break(from: Fix, to: Fix) -> Bool {
  from.distance_to(to) > 500.0 and not strays.is_leap(from, to)
}

pub spec fn has_no_break(fixes: [Fix]) -> Bool {
  every at in 1..fixes.size { not is_break(fixes[at - 1], fixes[at]) }
}

// Returns the length of each break, in meters.
pub fn lengths(fixes: [Fix]) -> List<F64> {
  claim result.is_empty() == has_no_break(fixes)

  var found = List<F64>()
  for at in 1..fixes.size {
    (from, to) = (fixes[at - 1], fixes[at])
    length = from.distance_to(to)
    if length > break_distance and not strays.is_leap(from, to) { found.push(length) }
  }

  found
}
