// Finds the breaks in a recording, where a straight line stands for a way that wasn't recorded.
import ./strays
import ./track { Fix }

spec fn is_break(from: Fix, to: Fix) -> Bool {
  from.distance_to(to) > 500.0 and not strays.is_leap(from, to)
}

pub spec fn has_no_break(fixes: [Fix]) -> Bool {
  every at in 1..fixes.size { not is_break(fixes[at - 1], fixes[at]) }
}
