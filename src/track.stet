// A recorded track, which is a list of fixes. Distances are in meters.
import ./geo { Position }
import ./sections { Height }

// A route that ends this many meters from its start, or fewer, is a round trip.
pub const round_trip_gap = 100.0

// One recorded point.
pub data Fix { position: Position, height: Height, time: Moment? = none }

pub fn Fix.distance_to(self, other: Fix) -> F64 { @position.distance_to(other.position) }

pub fn length(fixes: [Fix]) -> F64 {
  var total = 0.0
  for at in 1..fixes.size { total += fixes[at - 1].distance_to(fixes[at]) }
  total
}

pub fn median_height(fixes: [Fix]) -> Height {
  require fixes.size > 0

  fixes.map(fix => fix.height).sorted()[fixes.size / 2]
}

pub fn is_round_trip(fixes: [Fix]) -> Bool {
  claim result == (fixes.size > 0 and fixes[0].distance_to(fixes[fixes.size - 1]) <= 100.0)

  fixes.last() is some(end) and fixes[0].distance_to(end) <= round_trip_gap
}
