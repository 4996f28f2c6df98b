// Runs the command on recordings with rests.
import server/scenarios { CommandResult, read_file }
import ../main { make_card_from, make_card_of, with_tool }
import ../printed { Summary, goes_nowhere, leap_warning, level, refusal, way_out_warning }
import ../walks { Drift, Point, Walk, gpx_of }

// The receiver goes round and round, 12 m to the east, north, west and south.
fn circling(count: Int) -> List<Drift> {
  lap = [(0.0, 12.0, 0.0), (12.0, 0.0, 0.0), (0.0, -12.0, 0.0), (-12.0, 0.0, 0.0)]
  List.filled_by(count, at => lap[at % 4])
}

test "with no times, a rest is found by how far it wanders" with scenarios {
  walk = Walk((0, 0, 2000))
    .through([(600, 0, 2000)])
    .resting(circling(24) + [(0.0, 0.0, 0.0)], 0)
    .through([(1210, 0, 2000)])
  with_tool(() => {
    expect make_card_from(gpx_of(walk.points, has_times: false)) == level("1.2", "20 min").printed()
  })
}

test "a recording that's all one rest gets no card" with scenarios {
  rest = Walk((0, 0, 2000)).resting(circling(16), 60)
  with_tool(() => {
    expect make_card_of(rest.points[1..]) == refusal(goes_nowhere)
    expect read_file("cards/a.svg") is none
  })
}

test "a recording that's all one rest is refused, even if its height leaps" with scenarios {
  points = List.filled_by(24, at => {
    Point(at % 2 * 20, 0, if at < 12 { 2000 } else { 1880 }, at * 30)
  })

  warning = leap_warning(1, points[11].time(), points[12].time())
  with_tool(() => {
    expect make_card_of(points) == refusal(goes_nowhere, warning)
  })
}

test "standing at the foot of a viewpoint doesn't hide it" with scenarios {
  up = [(900, 0, 2000), (960, 0, 2000), (980, 0, 2011), (1002, 0, 2022)]
  walk = Walk((0, 0, 2000)).through(up + [up[2], up[1]]).standing().through([up[0], (0, 0, 2000)])
  expected = Summary { km: "1.0", to: 2018, way: :one_way("20 min", "20 min") }
  with_tool(() => {
    expect make_card_of(walk.points) == expected.printed(way_out_warning)
  })
}

test "standing above a short climb at the start doesn't hide it" with scenarios {
  walk = Walk((0, 0, 2000))
    .through([(20, 0, 2010), (40, 0, 2020)])
    .standing()
    .through([(60, 0, 2020), (1004, 0, 2020)])
  expected = Summary { km: "1.0", from: 2004, to: 2020, way: :one_way("20 min", "20 min") }
  with_tool(() => { expect make_card_of(walk.points) == expected.printed() })
}

test "lunch below a summit takes nothing off it" with scenarios {
  walk = Walk((0, 0, 2000), 20)
    .through([(1000, 0, 2400), (950, 0, 2380)])
    .standing()
    .through([(0, 0, 2000)])
  with_tool(() => {
    expect make_card_of(walk.points).stdout.contains("from 2000 m to 2400 m")
  })
}

test "six laps of a church add nothing to a hike" with scenarios {
  lap = [(1000, 30, 2000), (1030, 30, 2000), (1030, 0, 2000), (1000, 0, 2000)]
  walk = Walk((0, 0, 2000))
    .through([(1000, 0, 2000)])
    .through(List.filled_by(24, at => lap[at % 4]))
    .through([(7470, 0, 2000)])
  with_tool(() => {
    expect make_card_of(walk.points) == level("7.5", "1 h 55").printed()
  })
}

test "wandering during a rest doesn't move the far point" with scenarios {
  out = List.filled_by(32, at => Point(at * 40, 0, 2000, at * 30))
  rest = List.filled_by(60, at => {
    Point([1255, 1240, 1225, 1240][at % 4], 0, 2000, 960 + at * 30)
  })

  home = out.reversed().map(point => Point { ..point, second: 3690 - point.second })
  with_tool(() => {
    expect make_card_of(out + rest + home) == level("1.2", "20 min").printed(way_out_warning)
  })
}

// The first 60 m of a walk, with a wait at the gate.
fn past_the_gate() -> Walk {
  Walk((0, 0, 2000)).through([(20, 0, 2000), (40, 0, 2000)]).standing().through([(60, 0, 2001)])
}

test "a wait near the start leaves a walk there and back" with scenarios {
  walk = past_the_gate().through([(5024, 0, 2300), (-90, 0, 2000)])
  expected = """
    Hike
      5.0 km, from 2000 m to 2300 m, with 300 m of ascent and 0 m of descent
      climb    +300 m  0.0 km to 5.0 km
      End at 5.0 km: 1 h 35 out, 1 h 10 back
      Half day (4 h): there's time for the whole way and back.

    """
  with_tool(() => {
    expect make_card_of(walk.points) == CommandResult { stdout: expected, stderr: way_out_warning }
  })
}

test "a wait near the start leaves a loop a loop" with scenarios {
  corners = [(3000, 0, 2200), (3000, 2000, 2070), (-500, 2000, 2000), (-90, 0, 2000)]
  walk = past_the_gate().through(corners)
  expected = """
    Hike
      10.5 km, from 2000 m to 2000 m, with 199 m of ascent and 199 m of descent
      climb    +199 m  0.0 km to 3.0 km
      descent  -199 m  3.0 km to 10.5 km
      Round trip: 2 h 45, or 2 h 50 in reverse
      Quicker to walk on from 5.1 km
      Half day (4 h): there's time for the whole round trip.

    """
  with_tool(() => {
    expect make_card_of(walk.points) == CommandResult { stdout: expected }
  })
}
