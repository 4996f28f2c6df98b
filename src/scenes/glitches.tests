// Runs the command on recordings with glitches and stuck clocks.
import math { tau }
import random
import server/scenarios { CommandResult, read_file }
import ../main { make_card_of, make_cards, with_tool }
import ../printed {
  Summary, goes_nowhere, leap_warning, level, refusal, steady_climb_summary, stray_warning,
  way_out_warning,
}
import ../walks { Point, Walk, draw_offset, draw_walk, on_the_flat, steady_climb }

test "heights of 0 are left out, at the start or midway" with scenarios {
  expected = Summary { km: "1.1", from: 2012, to: 2120, way: :one_way("25 min", "20 min") }
  with_tool(() => {
    var unlocked = steady_climb(), midway = steady_climb()
    for at in 0..4 { unlocked[at].meters = 0.0 }
    expect make_card_of(unlocked) == expected.printed(stray_warning(4))

    for at in 18..23 { midway[at].meters = 0.0 }
    expect make_card_of(midway) == steady_climb_summary.printed(stray_warning(5))
  })
}

test "far-off points at either end are left out" with scenarios {
  before = [Point(0, 5000, 1500, -30)]
  after = [1200, 1230].map(north => Point(north, 2000, 2400, north + 30))
  with_tool(() => {
    expect make_card_of(before + steady_climb()) == steady_climb_summary.printed(stray_warning(1))
    expect make_card_of(steady_climb() + after) == steady_climb_summary.printed(stray_warning(2))
  })
}

test "points off the path are left out, alone, together or scattered" with scenarios {
  cases: List<(Int, List<Int>)> = [(20, [400, 400]), (2, [900, -700]), (20, [400])]
  with_tool(() => {
    for (first, offsets) in cases {
      var points = steady_climb()
      for at, east in offsets { points[first + at].east = F64(east) }
      expect make_card_of(points) == steady_climb_summary.printed(stray_warning(offsets.size))
    }
  })
}

test "a detour at walking pace is kept, with no warning" with scenarios {
  climb = steady_climb()
  detour = [Point { ..climb[20], east: 300.0, second: 900 }]
  onward = climb[20..].map(point => Point { ..point, second: point.second + 600 })
  expected = Summary { km: "1.8", to: 2120, way: :one_way("35 min", "30 min") }
  with_tool(() => {
    expect make_card_of(climb[..21] + detour + onward) == expected.printed()
  })
}

test "a leap that never comes back is kept, with a warning" with scenarios {
  climb = steady_climb()
  shifted = climb[20..].map(point => Point { ..point, east: 380.0, second: point.second + 30 })
  expected = Summary { km: "1.6", to: 2120, way: :one_way("35 min", "25 min") }
  with_tool(() => {
    expect make_card_of(climb[..21] + shifted)
      == expected.printed(leap_warning(1, "2026-07-01T06:10:00Z", "2026-07-01T06:10:30Z"))
  })
}

test "a file gets one warning for all its strays, and one for all its leaps" with scenarios {
  var points = steady_climb()
  points[0].meters = 0.0
  points[10].east = 400.0
  for at in 20..30 { points[at].east = 2000.0 }
  with_tool(() => {
    outcome = make_card_of(points)
    expect outcome.exit_code == 0
    expect outcome.stderr
      == stray_warning(2) + leap_warning(2, "2026-07-01T06:09:30Z", "2026-07-01T06:10:00Z")
  })
}

// Now and then, a drawn walk is there and back. Given what was printed for the last recording, this
// returns that warning just if some of the walk wasn't shown.
fn warning_if_cut(outcome: CommandResult) -> Text {
  if outcome.stdout == make_cards("a.gpx --as-recorded").stdout { "" } else { way_out_warning }
}

type Place = start | midway | end

test "a short glitch gives the card of the recording without it" (seed: u64) with scenarios {
  var rng = random.new(seed)

  // Once in a long while, a drawn walk stays in one place.
  all_rest = refusal(goes_nowhere)
  with_tool(() => {
    for place in Place.all {
      walk = draw_walk(edit rng)
      size = 1 + rng.below(walk.count(point => point.second <= 120))
      first = match place {
        :start => 0
        :midway => 1 + rng.below(walk.size - size - 1)
        :end => walk.size - size
      }

      // The receiver is steadily out, or its points leap among themselves.
      steady = draw_offset(edit rng)
      is_scattered = rng.below(2) == 0

      // At an end, the rule takes a scattered point that's in walking reach for a good one.
      is_far = place != :midway
      var recorded = copy walk
      for at in first..first + size {
        offset = if is_scattered { draw_offset(edit rng, is_far) } else { steady }
        recorded[at] = walk[at].shifted(offset)
      }

      without = make_card_of(walk[..first] + walk[first + size..])
      svg = read_file("cards/a.svg")
      expect without.stderr == warning_if_cut(without) or without == all_rest
      expect make_card_of(recorded)
        == CommandResult { ..without, stderr: stray_warning(size) + without.stderr }
      expect read_file("cards/a.svg") == svg
    }
  })
}

test "a glitch that lasts longer is never counted without a warning" (seed: u64) with scenarios {
  var rng = random.new(seed)
  walk = draw_walk(edit rng)
  offset = draw_offset(edit rng)

  // The points before it span over 2 minutes, or they would be the short run.
  from = 151 + rng.below(150)
  with_tool(() => {
    // It ends on the way, or lasts to the end.
    for (until, leaps) in [(from + 180 + rng.below(60), 2), (1000, 1)] {
      recorded = walk.map(point => {
        if from <= point.second < until { point.shifted(offset) } else { point }
      })

      first = walk.count(point => point.second < from)
      warning = leap_warning(leaps, walk[first - 1].time(), walk[first].time())
      outcome = make_card_of(recorded)

      // Once in a long while, a drawn walk stays in one place.
      stays = recorded.all(point => point.north.abs() <= 100.0 and point.east.abs() <= 100.0)
      expect (outcome.exit_code, outcome.stderr) == (0, warning + warning_if_cut(outcome))
        or (stays and outcome == refusal(goes_nowhere, warning))
    }
  })
}

test "a round trip with a stuck clock gets its card" with scenarios {
  points = List.filled_by(31, at => {
    angle = tau * F64(at) / 30.0
    (north, east) = (500.0 * (1.0 - angle.cos()), 500.0 * angle.sin())
    Point { north: north.round(), east: east.round(), meters: 2000.0, second: at / 30 }
  })

  expected = Summary { km: "3.1", way: :round_trip("50 min", "1.6") }
  with_tool(() => {
    expect make_card_of(points)
      == expected.printed(leap_warning(30, points[0].time(), points[1].time()))
  })
}

test "a loop of only nine points keeps them all, if its clock never moves" with scenarios {
  corners = on_the_flat([(600, 0), (600, 600), (0, 600), (0, 0)])
  points =
    Walk((0, 0, 2000), 300).through(corners).points.map(point => Point { ..point, second: 0 })
  expected = Summary { km: "2.4", way: :round_trip("40 min", "1.2") }
  warning = leap_warning(8, points[0].time(), points[1].time())
  with_tool(() => { expect make_card_of(points) == expected.printed(warning) })
}

// 1.2 km on the level. Halfway, there are so many points to the east, all with one time.
fn walk_with_frozen_glitch(count: Int, east: Int) -> List<Point> {
  walk = List.filled_by(31, at => Point(at * 40, 0, 2000, at * 30))
  glitch = List.filled(count, Point(620, east, 2000, 465))
  walk[..16] + glitch + walk[16..]
}

test "a glitch of 10 points with one time is left out, and one of 11 is kept" with scenarios {
  with_tool(() => {
    expect make_card_of(walk_with_frozen_glitch(10, 400))
      == level("1.2", "20 min").printed(stray_warning(10))
    expect make_card_of(walk_with_frozen_glitch(11, 470)) == level("2.1", "35 min")
      .printed(leap_warning(2, "2026-07-01T06:07:30Z", "2026-07-01T06:07:45Z"))
  })
}
