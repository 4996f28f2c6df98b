import ./walks { place }

// A flat hike with a point at each of these meters north, which are exactly 10 m apart. It has a
// spring at each of `springs`.
fn flat_hike(norths: [Int], springs: [Int], half_day: Size) -> Hike {
  route = Profile {
    step: 1000,
    heights: norths.map(_ => 200_000),
    positions: norths.map(north => place(F64(north))),
  }

  places = springs.map(north => Landmark(:spring, "{north}", place(F64(north))))
  Hike("Flat", route, places, 10, half_day)
}

// The meters to the turnaround on a straight 3 km, and the name of its landmark.
fn turn_at(springs: [Int], half_day: Size) -> (Int, Text?) {
  hike = flat_hike(List.filled_by(301, at => at * 10), springs, half_day)
  (hike.distance_to(hike.turnaround()) / 100, hike.turnaround_landmark()?.landmark.name)
}

// An hour is enough for 2000 m and back, and 20 minutes for 660 m.
test turn_at {
  [], 60                 => (2000, none)
  [1490], 60             => (2000, none)
  [1500], 60             => (1500, "1500")
  [2000], 60             => (2000, "2000")
  [2010], 60             => (2000, none)
  [2010, 1700, 1500], 60 => (1700, "1700")
  [500], 20              => (660, none)
  [510], 20              => (510, "510")
  [0, 510], 9            => (0, none)
  [2900, 3000], 90       => (3000, none)
}

test "a landmark that's passed twice is judged at each passing" {
  // 1.5 km north, and 1.2 km back. The spring is passed after 1.2 and 1.8 km.
  norths = List.filled_by(271, at => 10 * min(at, 300 - at))
  expect [40, 50, 60, 70].map(half_day => flat_hike(norths, [1200], half_day).turnaround())
    == [120, 120, 180, 233]
}

test "a passing counts if it's at most 20 m farther from its landmark than the nearest" {
  // 1.5 km north, and back a little further east. The spring is at a point, or between two.
  (apart, east, counts) =
    each((19.0, 19.0, true), (21.0, 21.0, false), (80.0, 49.5, true), (80.0, 50.5, false))
  positions = List.filled_by(271, at => {
    place(F64(10 * min(at, 300 - at)), if at > 150 { apart } else { 0.0 })
  })

  route = Profile { step: 1000, heights: positions.map(_ => 200_000), positions }
  hike = Hike("Flat", route, [Landmark(:spring, "", place(each(1200.0, 1204.0), east))], 10, 40)
  expect hike.passings.size == 2 and hike.turnaround() == if counts { 120 } else { 133 }
}
