// Runs the command on round trips that may be there and back.
import server/scenarios { CommandResult, read_file, write_file }
import ../main { make_card_from, make_card_of, with_tool }
import ../printed {
  Summary, break_warning, leap_warning, steady_climb_summary, stray_warning, way_out_warning,
}
import ../walks {
  Corner, Point, Walk, gpx_of, gpx_through, latitude, longitude, on_the_flat, steady_climb,
  waypoint,
}

// 1.8 km up past a spring. On the way home, the receiver is 30 m to the east and 5 m too high.
fn spring_and_back() -> Text {
  corners = [(0, 0, 2000), (1800, 0, 2180), (1500, 30, 2155), (0, 30, 2005)]
  gpx_through(corners, waypoint("A", "spring", 600, 10))
}

test "a walk that's there and back gets the text and the card of its way out" with scenarios {
  expected = """
    Hike
      1.8 km, from 2000 m to 2180 m, with 180 m of ascent and 0 m of descent
      climb    +180 m  0.0 km to 1.8 km
      A (spring) at 0.6 km: 15 min out, 10 min back
      End at 1.8 km: 40 min out, 30 min back
      Half day (4 h): there's time for the whole way and back.

    """
  one_way = gpx_through([(0, 0, 2000), (1800, 0, 2180)], waypoint("A", "spring", 600, 10))
  with_tool(() => {
    expect make_card_from(spring_and_back())
      == CommandResult { stdout: expected, stderr: way_out_warning }
    svg = read_file("cards/a.svg")
    for options in ["", "--as-recorded"] {
      expect make_card_from(one_way, options) == CommandResult { stdout: expected }
      expect read_file("cards/a.svg") == svg
    }
  })
}

test "as recorded, a walk that's there and back is a loop" with scenarios {
  expected = """
    Hike
      3.6 km, from 2000 m to 2005 m, with 178 m of ascent and 173 m of descent
      climb    +178 m  0.0 km to 1.8 km
      descent  -173 m  1.8 km to 3.6 km
      A (spring) at 0.6 km: 15 min out, 10 min back, 55 min on
      A (spring) at 3.0 km: 1 h out, 55 min back, 10 min on
      Round trip: 1 h 10, or 1 h 10 in reverse
      Quicker to walk on from 1.8 km
      Half day (4 h): there's time for the whole round trip.

    """
  with_tool(() => {
    expect make_card_from(spring_and_back(), "--as-recorded") == CommandResult { stdout: expected }
  })
}

test "a way out that curls back to its top ends there" with scenarios {
  // The way home passes the farthest place 2 m further out, or 2 m nearer.
  home = [(each(3002, 3000, 2998), 0, 2300), (0, 0, 2000)]
  walk = Walk((0, 0, 2000)).through([(3000, 0, 2300), (2940, 70, 2328)]).through(home)
  expected = """
    Hike
      3.1 km, from 2000 m to 2328 m, with 328 m of ascent and 0 m of descent
      climb    +328 m  0.0 km to 3.1 km
      End at 3.1 km: 1 h 10 out, 50 min back
      Half day (4 h): there's time for the whole way and back.

    """
  with_tool(() => {
    expect make_card_of(walk.points) == CommandResult { stdout: expected, stderr: way_out_warning }
  })
}

test "a way out ends at the tip of a long curl too" with scenarios {
  out: List<Corner> = [(0, 0, 2000), (1500, 0, 2150)]
  walk = Walk(out[0], 450).through([out[1], (1200, 300, 2210)] + out.reversed())
  expected = Summary { km: "1.9", to: 2210, way: :one_way("45 min", "30 min") }
  with_tool(() => {
    expect make_card_from(gpx_of(walk.points, has_times: false))
      == expected.printed(way_out_warning)
  })
}

test "a detour of 150 m on the way home makes a loop" with scenarios {
  corners = [(0, 0), (1760, 0), (1200, 0), (1000, 150), (800, 0), (0, 0)]
  recording = gpx_through(on_the_flat(corners))
  expected = Summary { km: "3.6", way: :round_trip("55 min", "1.8") }
  with_tool(() => { expect make_card_from(recording) == expected.printed() })
}

test "a waypoint or a listed landmark that's only on the way home makes a loop" with scenarios {
  corners = [(0, 0, 2000), (1790, 0, 2000), (1500, 80, 2000), (300, 80, 2000), (0, 0, 2000)]
  expected = Summary {
    km: "3.6",
    landmarks: ["A (spring) at 2.8 km: 45 min out, 45 min back, 15 min on"],
    way: :round_trip("55 min", "1.8"),
  }.printed()

  with_tool(() => {
    expect make_card_from(gpx_through(corners, waypoint("A", "spring", 800, 150))) == expected
    write_file("l.csv", "kind,name,lat,lon\nspring,A,{latitude(800.0)},{longitude(150.0)}")
    expect make_card_from(gpx_through(corners), "--landmarks l.csv") == expected
    expect make_card_from(gpx_through(corners)).stderr == way_out_warning
  })
}

test "a knoll of 60 m on the way home makes a loop" with scenarios {
  recording = gpx_through([
    (0, 0, 2000),
    (1790, 0, 2000),
    (1500, 80, 2000),
    (1200, 80, 2000),
    (900, 80, 2060),
    (600, 80, 2000),
    (300, 80, 2000),
    (0, 0, 2000),
  ])
  expected = """
    Hike
      3.6 km, from 2000 m to 2000 m, with 56 m of ascent and 56 m of descent
      climb     +56 m  0.0 km to 2.7 km
      descent   -56 m  2.7 km to 3.6 km
      Round trip: 1 h, or 1 h in reverse
      Quicker to walk on from 2.0 km
      Half day (4 h): there's time for the whole round trip.

    """
  with_tool(() => {
    expect make_card_from(recording) == CommandResult { stdout: expected }
  })
}

test "strays, leaps and breaks on the way home still get their warnings" with scenarios {
  // The stray would be the far point, if it stayed.
  home = [(1170, 5000, 1230), (1140, 0, 1260), (840, 0, 1290), (0, 0, 2400)].map(
    ((north, east, second)) => Point(north, east, 2000 + north / 10, second)
  )
  warnings =
    stray_warning(1) + leap_warning(1, home[1].time(), home[2].time()) + break_warning(1, "0.8")
  with_tool(() => {
    expect make_card_of(steady_climb() + home)
      == steady_climb_summary.printed(warnings + way_out_warning)
  })
}

test "a long glitch can pass for the far point, with the warning about leaps" with scenarios {
  points = [
    (0, 0, 0),
    (150, 0, 150),
    (150, 2000, 180),
    (150, 2000, 360),
    (150, 0, 390),
    (0, 0, 540),
  ].map(((north, east, second)) => Point(north, east, 2000, second))
  with_tool(() => {
    expect make_card_of(points).stderr
      == leap_warning(2, points[1].time(), points[2].time()) + way_out_warning
  })
}
