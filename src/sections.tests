fn in_centimeters(meters: [Int]) -> List<Height> { meters.map(height => Height(height * 100)) }

// Describes each section, as in "climb 0-2".
fn outline(meters: [Int]) -> Text {
  split(in_centimeters(meters), 10)
    .map(section => "{section.trend.name} {section.first}-{section.last}")
    .join(", ")
}

fn totals_of(heights: [Height]) -> Totals { totals(heights, split(heights, 10)) }

test "a route splits at its summits and valleys" {
  expect outline([0, 50, 100, 60, 20, 80]) == "climb 0-2, descent 2-4, climb 4-5"
  expect totals_of(in_centimeters([0, 50, 100, 60, 20, 80])) == Totals { ascent: 160, descent: 80 }
}

test "a bump counts from exactly the threshold" {
  expect outline([100, 50, 59, 0]) == "descent 0-3"
  expect outline([100, 50, 60, 0]) == "descent 0-1, climb 1-2, descent 2-3"
}

test "rounding doesn't lift a bump over the threshold" {
  expect totals_of([40, 960, 40]) == Totals { ascent: 0, descent: 0 }
}

test "small dips at the ends belong to the climb between them" {
  expect outline([0, -4, 100, 96]) == "climb 0-3"
  expect totals_of(in_centimeters([0, -4, 100, 96])) == Totals { ascent: 96, descent: 0 }
}

test "a gentle rise is level, but still shows in the totals" {
  expect outline([0, 7, 2, 4]) == "level 0-3"
  expect totals_of(in_centimeters([0, 7, 2, 4])) == Totals { ascent: 4, descent: 0 }
}

test "a climb is found even if it stays near the height of both ends" {
  expect outline([0, -9, 9, 1]) == "level 0-1, climb 1-3"
  expect outline([0, -6, 6, 0]) == "level 0-1, climb 1-2, level 2-3"
}

test "a hundred bumps between two slopes add nothing to the totals" {
  bumps = List.filled_by(200, at => 100 - at % 2 * 9)
  expect totals_of(in_centimeters([0] + bumps + [200])) == Totals { ascent: 200, descent: 0 }
  expect totals_of(in_centimeters([0] + bumps + [0])) == Totals { ascent: 100, descent: 100 }
}

test "heights below sea level round to the nearest meter" {
  expect whole_meters(-149) == -1 and whole_meters(-151) == -2
}

// The most that the route rises, or with a sign of -1 falls, between any two points of a section.
fn largest_swing(meters: [Int], section: Section, sign: Int) -> Int {
  var largest = 0
  for a in section.first..=section.last {
    for b in a..=section.last { largest = max(largest, sign * (meters[b] - meters[a])) }
  }

  largest
}

test "on every small route, real climbs are found and bumps are not" {
  for code in 0..6.pow(6) {
    meters = List.filled_by(6, place => code / 6.pow(place) % 6 * 5)
    sections = split(in_centimeters(meters), 10 + code % 7)
    for at, section in sections {
      expect (largest_swing(meters, section, 1) >= 10 + code % 7) == (section.trend == :climb)
      expect (largest_swing(meters, section, -1) >= 10 + code % 7) == (section.trend == :descent)
      if section.trend == :level { expect at == 0 or at == sections.size - 1 }
      if at > 0 { expect section.trend != sections[at - 1].trend }
    }
  }
}
