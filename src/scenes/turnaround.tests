// Runs the command to see which landmark the half-day advice names, if any.
import server/scenarios { CommandResult, write_file }
import ../main { make_card_from, saved_texts, with_tool }
import ../printed { Summary, way_out_warning }
import ../walks { gpx_through, latitude, longitude, waypoint }

// 4.4 km due north at 10%. In 2 hours, the furthest turn is at 3.2 km.
fn long_climb(waypoints: Str) -> Text { gpx_through([(0, 0, 2000), (4405, 0, 2440)], waypoints) }

const long_climb_summary = Summary { km: "4.4", to: 2440, way: :one_way("1 h 35", "1 h 10") }

test "the advice, the heading and the mark all move to a landmark" with scenarios {
  advice = "Half day (2 h): turn around at Stone slab (bridge), 3.0 km, 1 h 05 out, 45 min back."
  with_tool(() => {
    expect make_card_from(long_climb(waypoint("Stone slab", "bridge", 2980, 10)), "--half-day 2h")
      == Summary {
        ..long_climb_summary,
        landmarks: ["Stone slab (bridge) at 3.0 km: 1 h 05 out, 45 min back"],
        advice,
      }.printed()

    expect saved_texts("advice") == [advice]
    expect saved_texts("name") == ["Half-day turnaround", "Stone slab"]
    expect saved_texts("height") == ["2297 m", "2297 m"]
    expect saved_texts("times") == ["1 h 05 out, 45 min back", "1 h 05 out, 45 min back"]
  })
}

test "the turnaround moves to the nearest of the landmarks" with scenarios {
  waypoints = waypoint("Birch spring", "spring", 2830, 10)
    + waypoint("Log bridge", "bridge", 3110, -15)
    + waypoint("Sheep saddle", "pass", 4190, 0)
  expected = Summary {
    ..long_climb_summary,
    landmarks: [
      "Birch spring (spring) at 2.8 km: 1 h 05 out, 45 min back",
      "Log bridge (bridge) at 3.1 km: 1 h 10 out, 50 min back",
      "Sheep saddle (pass) at 4.2 km: 1 h 30 out, 1 h 05 back",
    ],
    advice: "Half day (2 h): turn around at Log bridge (bridge), 3.1 km, 1 h 10 out, 50 min back.",
  }.printed()

  with_tool(() => {
    expect make_card_from(long_climb(waypoints), "--half-day 2h") == expected
  })
}

test "a landmark that's too far back, or too near the start, doesn't count" with scenarios {
  with_tool(() => {
    expect make_card_from(long_climb(waypoint("Birch spring", "spring", 2620, 10)), "--half-day 2h")
      == Summary {
        ..long_climb_summary,
        landmarks: ["Birch spring (spring) at 2.6 km: 1 h out, 40 min back"],
        advice: "Half day (2 h): turn around at 3.2 km, 1 h 10 out, 50 min back.",
      }.printed()

    village = long_climb(waypoint("Village spring", "spring", 220, 10))
    expect make_card_from(village, "--half-day 20m")
      == Summary {
        ..long_climb_summary,
        landmarks: ["Village spring (spring) at 0.2 km: 5 min out, 5 min back"],
        advice: "Half day (20 min): turn around at 0.4 km, 10 min out, 10 min back.",
      }.printed()
  })
}

test "a landmark that would bring a guest home late doesn't count" with scenarios {
  late = waypoint("Log bridge", "bridge", 3300, 0)
  late_line = "Log bridge (bridge) at 3.3 km: 1 h 15 out, 50 min back"
  earlier = waypoint("Birch spring", "spring", 2830, 0)
  with_tool(() => {
    expect make_card_from(long_climb(late), "--half-day 2h")
      == Summary {
        ..long_climb_summary,
        landmarks: [late_line],
        advice: "Half day (2 h): turn around at 3.2 km, 1 h 10 out, 50 min back.",
      }.printed()

    expect make_card_from(long_climb(late + earlier), "--half-day 2h")
      == Summary {
        ..long_climb_summary,
        landmarks: ["Birch spring (spring) at 2.8 km: 1 h 05 out, 45 min back", late_line],
        advice: "Half day (2 h): turn around at Birch spring (spring), 2.8 km, 1 h 05 out, 45 min back.",
      }.printed()
  })
}

test "with time for the whole way and back, the mark stays at the end" with scenarios {
  with_tool(() => {
    expect make_card_from(long_climb(waypoint("Sheep saddle", "pass", 4190, 0)))
      == Summary {
        ..long_climb_summary,
        landmarks: ["Sheep saddle (pass) at 4.2 km: 1 h 30 out, 1 h 05 back"],
      }.printed()

    expect saved_texts("times")[0] == "1 h 35 out, 1 h 10 back"
  })
}

test "of landmarks that are tied, the turnaround names the first" with scenarios {
  recording = gpx_through([(0, 0, 2000), (3105, 0, 2310), (2661, 20, 2266), (0, 20, 2000)])
  position = "{latitude(2175.0)},{longitude(5.0)}"
  expected = """
    Hike
      3.1 km, from 2000 m to 2310 m, with 310 m of ascent and 0 m of descent
      climb    +310 m  0.0 km to 3.1 km
      მჟავე წყარო (spring) at 2.2 km: 50 min out, 35 min back
      Log bridge (bridge) at 2.2 km: 50 min out, 35 min back
      End at 3.1 km: 1 h 10 out, 50 min back
      Half day (1 h 30): turn around at მჟავე წყარო (spring), 2.2 km, 50 min out, 35 min back.

    """
  rows = "spring,მჟავე წყარო,{position}\nbridge,Log bridge,{position}"
  with_tool(() => {
    write_file("l.csv", "kind,name,lat,lon\n{rows}")
    expect make_card_from(recording, "--landmarks l.csv --half-day 1h30m")
      == CommandResult { stdout: expected, stderr: way_out_warning }
  })
}

test "the way to a landmark is measured along the route" with scenarios {
  // The route doubles back, so the spring is 300 m from the mark as the crow flies.
  corners = [(0, 0, 2000), (2200, 0, 2220), (2200, 300, 2250), (405, 300, 2430)]
  recording = gpx_through(corners, waypoint("Birch spring", "spring", 1420, 0))
  expected = """
    Hike
      4.3 km, from 2000 m to 2430 m, with 430 m of ascent and 0 m of descent
      climb    +430 m  0.0 km to 4.3 km
      Birch spring (spring) at 1.4 km: 35 min out, 25 min back
      End at 4.3 km: 1 h 35 out, 1 h 05 back
      Half day (2 h): turn around at 3.2 km, 1 h 10 out, 50 min back.

    """
  with_tool(() => {
    expect make_card_from(recording, "--half-day 2h") == CommandResult { stdout: expected }
  })
}

test "a long name is cut short in the heading, and printed in full" with scenarios {
  name = "The old stone slab below the shepherds' summer huts, by the second ford"
  rest = "(bridge), 3.0 km, 1 h 05 out, 45 min back."
  with_tool(() => {
    expect make_card_from(long_climb(waypoint(name, "bridge", 2980, 0)), "--half-day 2h").stdout
      .ends_with("  Half day (2 h): turn around at {name} {rest}\n")
    expect saved_texts("advice")
      == ["Half day (2 h): turn around at The old stone slab below the shephe… {rest}"]
  })
}

test "the advice doesn't name a spring from a bend below it" with scenarios {
  corners = [(0, 0, 2000), (2600, 0, 2260), (2640, 500, 2310), (2680, 0, 2360), (4000, 0, 2500)]
  recording = gpx_through(corners, waypoint("Upper spring", "spring", 2680, 0))
  expected = """
    Hike
      4.9 km, from 2000 m to 2500 m, with 500 m of ascent and 0 m of descent
      climb    +500 m  0.0 km to 4.9 km
      Upper spring (spring) at 2.6 km: 1 h out, 40 min back
      Upper spring (spring) at 3.6 km: 1 h 20 out, 55 min back
      End at 4.9 km: 1 h 50 out, 1 h 15 back
      Half day (1 h 45): turn around at 2.8 km, 1 h out, 45 min back.

    """
  with_tool(() => {
    expect make_card_from(recording, "--half-day 1h45m") == CommandResult { stdout: expected }
  })
}

test "the advice names a bridge between two banks, and no spring on the far one" with scenarios {
  recording = gpx_through(
    [(0, 0, 2000), (9000, 0, 2000), (9000, 80, 2000), (7500, 80, 2000), (7500, 1000, 2000)],
    waypoint("Far spring", "spring", 7900, 80) + waypoint("Old bridge", "bridge", 7700, 45),
  )
  expected = """
    Hike
      11.5 km, from 2000 m to 2000 m, with 0 m of ascent and 0 m of descent
      level       0 m  0.0 km to 11.5 km
      Old bridge (bridge) at 7.7 km: 2 h out, 2 h back
      Far spring (spring) at 7.9 km: 2 h out, 2 h back
      Far spring (spring) at 10.2 km: 2 h 35 out, 2 h 35 back
      Old bridge (bridge) at 10.4 km: 2 h 40 out, 2 h 40 back
      End at 11.5 km: 2 h 55 out, 2 h 55 back
      Half day (4 h): turn around at Old bridge (bridge), 7.7 km, 2 h out, 2 h back.

    """
  with_tool(() => {
    expect make_card_from(recording) == CommandResult { stdout: expected }
  })
}
