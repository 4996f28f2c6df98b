// The minutes to walk a kilometer at this grade.
fn minutes_per_kilometer(percent: Int) -> Int { leg_time(100_000, percent * 1000) / 60_000 }

test "the pace follows Tobler's function, at 4 km/h on the flat" {
  expect minutes_per_kilometer(0) == 15
  expect minutes_per_kilometer(-5) == 12
  expect minutes_per_kilometer(20) == 30
  expect minutes_per_kilometer(-20) == 21
}

test "a cliff is timed by its height" {
  expect leg_time(1000, 35_000) / 60_000 == 60
  expect leg_time(1000, -50_000) / 60_000 == 60
}

test "every leg takes time, and up is never quicker than down" (run: u32, rise: u16) {
  expect leg_time(Int(run) + 1, rise) >= leg_time(Int(run) + 1, -Int(rise))
  expect leg_time(Int(run) + 1, -Int(rise)) > 0
}

// Ten kilometers at one grade, with a point every 100 m.
fn ramp(percent: Int) -> List<Times> {
  timetable(List.filled_by(101, at => Height(300_000 + at * percent * 100)), 10_000)
}

test "a half day on the flat turns around after 8 km" {
  expect furthest_turn(ramp(0), 240) == 80
  expect ramp(0)[80] == Times { out: 120, back: 120 }
}

test "a hike that starts downhill keeps most of the time for the way back" {
  table = ramp(-20)
  expect furthest_turn(table, 240) == 46
  expect table[46] == Times { out: 100, back: 140 }
}

test "a short hike turns around at its end, and with no time nobody sets out" {
  expect furthest_turn(ramp(0), 300) == 100
  expect furthest_turn(ramp(0), 9) == 0
}

test "a guest who walks to the mark and back is never late" (route: List<Height>, half_day: u16) {
  heights: List<Height> = [0] + route
  mark = furthest_turn(timetable(heights, 50_000), half_day)
  walk = heights[..=mark] + heights[..mark].reversed()
  var ms = 0
  for at in 1..walk.size { ms += leg_time(50_000, walk[at] - walk[at - 1]) }
  expect ms <= Int(half_day) * 60_000
}

// The milliseconds to walk through these heights, which are 50 m apart.
fn walking_time(heights: [Height]) -> Int {
  var ms = 0
  for at in 1..heights.size { ms += leg_time(5000, heights[at] - heights[at - 1]) }
  ms
}

fn rounded_up(ms: Int) -> Int { (ms + 299_999) / 300_000 * 5 }

test "a loop's times are those of walking it from each point" (route: List<u8>, gap_meters: u8) {
  heights: List<Height> = [2000] + route.map(height => Height(Int(height) * 20))
  gap = Int(gap_meters) % 101 * 100
  across = leg_time(gap, heights[0] - heights[heights.size - 1])
  on = List.filled_by(heights.size, at => walking_time(heights[at..]) + across)

  around = loop_times(heights, 5000, gap)
  expect around.on.map(minutes => Int(minutes)) == on.map(ms => rounded_up(ms))

  to_end = leg_time(gap, heights[heights.size - 1] - heights[0])
  expect around.in_reverse == rounded_up(to_end + walking_time(heights.reversed()))

  is_quicker = List.filled_by(heights.size, at => on[at] <= walking_time(heights[..=at].reversed()))
  expect around.quicker_from.map(point => Int(point)) == is_quicker.find(true)
}

test "it's quicker to walk on from a tie, but not from one that's only in the rounding" {
  level = List.filled(5, Height(0))
  expect loop_times(level, 1000, 0).quicker_from == 2
  expect loop_times(level, 1000, 1).quicker_from == 3
  expect loop_times(level, 1000, 4000).quicker_from == 4
  expect loop_times(level, 1000, 4001).quicker_from is none
}
