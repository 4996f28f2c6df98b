// Runs the command on loops.
import server/scenarios { CommandResult, write_file }
import ../main { make_card_from, make_card_of, make_cards, saved_texts, with_tool }
import ../walks { Point, gpx_of, gpx_through, waypoint }

// 5.5 km: steeply up to a pass, and gently down to a bridge that's 500 m from the finish.
fn pass_loop(pass_east: Int = 0, bridge_east: Int = 500) -> Text {
  gpx_through(
    [(0, 0, 2000), (1200, 0, 2300), (1200, 1550, 2200), (0, 1550, 2100), (0, 0, 2000)],
    waypoint("P", "pass", 1200, pass_east) + waypoint("B", "bridge", 0, bridge_east),
  )
}

test "a loop's text and card show the way on" with scenarios {
  expected = """
    Hike
      5.5 km, from 2000 m to 2000 m, with 298 m of ascent and 298 m of descent
      climb    +298 m  0.0 km to 1.2 km
      descent  -298 m  1.2 km to 5.5 km
      P (pass) at 1.2 km: 45 min out, 35 min back, 1 h on
      B (bridge) at 5.0 km: 1 h 35 out, 1 h 45 back, 10 min on
      Round trip: 1 h 45, or 1 h 55 in reverse
      Quicker to walk on from 2.1 km
      Half day (2 h): there's time for the whole round trip.

    """
  with_tool(() => {
    expect make_card_from(pass_loop(), "--half-day 2h") == CommandResult { stdout: expected }
    expect saved_texts("facts")[0].ends_with("2000 m · Round trip: 1 h 45, or 1 h 55 in reverse")
    expect saved_texts("name")[1..] == ["Quicker to walk on from 2.1 km", "P", "B"]
    expect saved_texts("times")[1..] == [
      "55 min out, 50 min back, 50 min on",
      "45 min out, 35 min back, 1 h on",
      "1 h 35 out, 1 h 45 back, 10 min on",
    ]
  })
}

test "a loop fits in a half day if walking on is quick enough" with scenarios {
  corners = [(0, 0), (3336, 0), (3336, 3274), (0, 3274), (0, 0)]
  points = corners.map(((north, east)) => Point(north, east, 9))
  with_tool(() => {
    write_file("loop.gpx", gpx_of(points, has_times: false))
    expect make_cards("loop.gpx").stdout.contains("there's time for the whole round trip")
    expect make_cards("loop.gpx --half-day 3h").stdout.contains("at 6.0 km, 1 h 30 out")
  })
}

// Due north on the flat, and then back to a place that's 90 m east of the start.
fn open_loop(length: Int, end_meters: Int) -> List<Point> {
  [Point(0, 0, 2000, 0), Point(length / 2, 0, 2000, 7200), Point(0, 90, end_meters, 14_400)]
}

test "a round trip has to leave time to get from its end to the start" with scenarios {
  with_tool(() => {
    // On the flat, 16 km take exactly the half day.
    expect make_card_of(open_loop(15_900, 2000), "--as-recorded").stdout
      .contains("time for the whole round trip")
    expect make_card_of(open_loop(15_960, 2000), "--as-recorded").stdout.contains("turn around at")

    // This one ends on top of a cliff, 200 m above its start.
    cliff = make_card_of(open_loop(15_000, 2200)).stdout
    expect cliff.contains("15.0 km, from")
      and cliff.contains("Round trip: 4 h 25, or 4 h 10 in reverse")
      and cliff.contains("turn around at")

    // Such a cliff takes 24 minutes down, and 35 up. These hikes leave 28 and 31.
    expect make_card_of(open_loop(13_400, 2200)).stdout.contains("time for the whole round trip")
    expect make_card_of(open_loop(14_600, 1800)).stdout.contains("turn around at")
  })
}

test "a round trip has to fit the half day once it's rounded" with scenarios {
  // It takes 50.8 minutes, with the gap of 90 m.
  corners = [(0, 0, 2000), (846, 0, 2000), (846, 846, 2000), (0, 846, 2000), (0, 90, 2000)]
  recording = gpx_through(corners, waypoint("B", "bridge", 0, 480))
  expected = """
    Hike
      3.3 km, from 2000 m to 2000 m, with 0 m of ascent and 0 m of descent
      level       0 m  0.0 km to 3.3 km
      B (bridge) at 2.9 km: 45 min out, 45 min back, 10 min on
      Round trip: 55 min, or 55 min in reverse
      Quicker to walk on from 1.7 km
      Half day (52 min): turn around at 1.6 km, 25 min out, 25 min back.

    """
  with_tool(() => {
    expect make_card_from(recording, "--half-day 52m") == CommandResult { stdout: expected }
    expect saved_texts("times")[0] == "25 min out, 25 min back"
    expect make_card_from(recording, "--half-day 55m").stdout.contains("the whole round trip")
    expect saved_texts("times")[0] == "55 min"
  })
}

test "a loop that ends below a cliff is quicker to retrace" with scenarios {
  corners = [(0, 0, 2289), (260, 0, 2212), (260, 260, 2136), (0, 260, 2059), (0, 60, 2000)]
  expected = """
    Hike
      1.0 km, from 2289 m to 2000 m, with 0 m of ascent and 289 m of descent
      descent  -289 m  0.0 km to 1.0 km
      Round trip: 1 h 20, or 1 h 20 in reverse
      Half day (1 h 15): there's time for the whole way and back.

    """
  with_tool(() => {
    expect make_card_from(gpx_through(corners), "--half-day 1h15m")
      == CommandResult { stdout: expected }
    expect saved_texts("name") == ["Half-day turnaround"]
  })
}

test "a loop turns around at a landmark with no time on, unless it all fits" with scenarios {
  recording = pass_loop(420, 520)
  expected = """
    Hike
      5.5 km, from 2000 m to 2000 m, with 298 m of ascent and 298 m of descent
      climb    +298 m  0.0 km to 1.2 km
      descent  -298 m  1.2 km to 5.5 km
      P (pass) at 1.6 km: 50 min out, 40 min back, 55 min on
      B (bridge) at 5.0 km: 1 h 35 out, 1 h 45 back, 10 min on
      Round trip: 1 h 45, or 1 h 55 in reverse
      Quicker to walk on from 2.1 km
      Half day (1 h 40): turn around at P (pass), 1.6 km, 50 min out, 40 min back.

    """
  with_tool(() => {
    expect make_card_from(recording, "--half-day 1h40m") == CommandResult { stdout: expected }
    expect saved_texts("times")[0] == "50 min out, 40 min back"
    expect make_card_from(recording, "--half-day 1h45m").stdout.ends_with("whole round trip.\n")
    expect saved_texts("times")[0] == "1 h 45"
  })
}
