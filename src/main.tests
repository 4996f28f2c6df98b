// These tests run the real main on a simulated machine, to try its options, files and failures.
// Those in scenes/ use the same helpers, and have a file for each subject.
import server/scenarios { CommandResult, check_all_or_nothing, read_file, run_command, write_file }
import ./drawn { find, ridge_points }
import ./printed { Summary, break_warning, level, refusal, way_out_warning }
import ./walks {
  Point, gpx_north, gpx_of, gpx_through, latitude, longitude, points_north, waypoint,
}

// 8 km: up 400 m, a bump of 6 m, up 200 m more, and then down 300 m. Filtering takes 3 m off the
// top.
fn ridge(extra: Str = "") -> Text {
  gpx_north([2000, 2200, 2400, 2394, 2400, 2600, 2500, 2400, 2300], 1000, extra)
}

pub fn with_tool(scene: fn()) {
  scenarios.run(main, autostart: false, files: [("walks/ridge.gpx", ridge())], scene)
}

pub fn make_cards(arguments: Str) -> CommandResult { run_command("--out cards {arguments}") }

pub fn make_card_from(recording: Str, options: Str = "") -> CommandResult {
  write_file("a.gpx", recording)
  make_cards("a.gpx {options}")
}

pub fn make_card_of(points: [Point], options: Str = "") -> CommandResult {
  make_card_from(gpx_of(points), options)
}

// The texts of this class on the card that was saved last.
pub fn saved_texts(class: Str) -> List<Text> {
  svg = read_file("cards/a.svg") else panic("it was saved")
  find(svg, class).map(element => "{element.text.trim()}")
}

test "a hike's summary has its totals, sections and times" with scenarios {
  expected = """
    ridge
      8.0 km, from 2000 m to 2300 m, with 597 m of ascent and 297 m of descent
      climb    +597 m  0.0 km to 5.0 km
      descent  -297 m  5.0 km to 8.0 km
      End at 8.0 km: 2 h 50 out, 2 h 40 back
      Half day (4 h): turn around at 5.6 km, 2 h 10 out, 1 h 50 back.

    """
  with_tool(() => {
    expect make_cards("walks/ridge.gpx")
      == CommandResult { stdout: expected, stderr: break_warning(8, "1.0", "walks/ridge.gpx") }
  })
}

test "a saved card's heading says what the summary does" with scenarios {
  with_tool(() => {
    expect make_cards("walks/ridge.gpx").exit_code == 0
    svg = read_file("cards/ridge.svg") else panic("it was saved")
    expect find(svg, "facts")[0].text
      == "8.0 km · 597 m up, 297 m down · from 2000 m to 2300 m · 2 h 50 out, 2 h 40 back"
    expect find(svg, "advice")[0].text
      == "Half day (4 h): turn around at 5.6 km, 2 h 10 out, 1 h 50 back."
  })
}

test "the threshold and the half day can be changed" with scenarios {
  with_tool(() => {
    printed = make_cards("walks/ridge.gpx --noise 4 --half-day 6h").stdout
    expect printed.count("climb") == 2
    expect printed.contains("Half day (6 h): there's time for the whole way and back.")
    expect make_cards("walks/ridge.gpx --half-day 5m").stdout.contains("no time to set out")
    expect make_cards("walks/ridge.gpx --noise 0").exit_code == 2
    expect make_cards("walks/ridge.gpx --half-day 0s").exit_code == 2
  })
}

test "a file that isn't a hike is refused" with scenarios {
  with_tool(() => {
    expect make_cards("x.gpx") == refusal("x.gpx: no such file or folder")
    write_file("x.gpx", "lat,lon\n")
    expect make_cards("x.gpx") == refusal("x.gpx: expected GPX track points with heights")
    write_file("x.gpx", "<gpx>\n<trk>")
    expect make_cards("x.gpx") == refusal("x.gpx: line 2: the file is cut short")
    write_file("x.gpx", gpx_north([2000, 2001, 2000], 1))
    expect make_cards("x.gpx") == refusal("x.gpx: the track never leaves its start")
  })
}

test "points with no height are reported" with scenarios {
  with_tool(() => {
    write_file("x.gpx", ridge().replace("<ele>2500</ele>", ""))
    outcome = make_cards("x.gpx")
    expect outcome.exit_code == 0
    expect outcome.stderr
      == "hike-cards: x.gpx: left out 1 point with no height\n" + break_warning(7, "2.0", "x.gpx")
  })
}

test "landmarks from the recording and the list get times both ways" with scenarios {
  with_tool(() => {
    write_file(
      "x.gpx",
      ridge(
        "<wpt lat='{latitude(5000.0)}' lon='44.6'><name>Goat Pass</name></wpt>"
          + "<wpt lat='42' lon='44'><name>Far bridge</name></wpt>"
          + "<wpt lat='42' lon='44'><name>Lunch</name></wpt>"
      ),
    )
    write_file("l.csv", "kind,name,lat,lon\nspring,,{latitude(1500.0)},44.6\npass,Typo,44.6,42.6")
    outcome = make_cards("x.gpx --landmarks l.csv")
    expect outcome.stdout.contains("""
        Spring (spring) at 1.5 km: 50 min out, 35 min back
        Goat Pass (pass) at 5.0 km: 2 h 05 out, 1 h 35 back
      """)
    expect outcome.stderr.lines() == [
      break_warning(8, "1.0", "x.gpx").trim_end(),
      "hike-cards: x.gpx: left out, as not a spring, bridge or pass: 'Lunch'",
      "hike-cards: x.gpx: left out, as not on the way: 'Far bridge'",
      "hike-cards: l.csv: left out, as not on the way: 'Typo'",
    ]

    write_file("l.csv", "kind,name,lat,lon\nlake,,1,1")
    expect make_cards("walks/ridge.gpx --landmarks l.csv")
      == refusal("l.csv: line 2: expected spring, bridge or pass")
  })
}

test "a listed landmark only has to be on one of the hikes" with scenarios {
  with_tool(() => {
    write_file("short.gpx", gpx_north([2000, 2100], 900))
    write_file("l.csv", "kind,name,lat,lon\npass,Goat Pass,{latitude(5000.0)},44.6")
    expect make_cards("short.gpx walks/ridge.gpx --landmarks l.csv").stderr
      == break_warning(1, "0.9", "short.gpx") + break_warning(8, "1.0", "walks/ridge.gpx")
    expect read_file("cards/ridge.svg")?.contains("Goat Pass") == true
    expect read_file("cards/short.svg")?.contains("Goat Pass") == false
  })
}

test "each hike gets a card, unless any input is bad" with scenarios {
  with_tool(() => {
    write_file("ტბა.GPX", gpx_north([2000, 2100], 900))
    expect make_cards("walks/ridge.gpx missing.gpx").exit_code == 1
    expect read_file("cards/ridge.svg") is none

    expect make_cards("walks/ridge.gpx ტბა.GPX --exaggeration 5").exit_code == 0
    for name in ["ridge", "ტბა"] {
      expect read_file("cards/{name}.svg") is some(svg) and svg.contains("exaggeration ×5.")
    }
  })
}

test "the saved cards draw every slope at the exaggeration that they name" with scenarios {
  (option, exaggeration) = each(("", 3), ("--exaggeration 7", 7))

  // The width limits the first hike's scale, and the height limits the second's.
  hikes = [("long", 2000, [2, -1, 3]), ("steep", 400, [40, 25, -30])]
  with_tool(() => {
    for (name, leg, percents) in hikes {
      meters = List.filled_by(4, at => 2000 + percents[..at].sum() * leg / 100)
      write_file("{name}.gpx", gpx_north(meters, leg))
    }

    expect make_cards("long.gpx steep.gpx {option}").exit_code == 0
    for (name, _, percents) in hikes {
      svg = read_file("cards/{name}.svg") else panic("it was saved")
      expect find(svg, "note")[0].text.ends_with("Vertical exaggeration ×{exaggeration}.")

      // Each leg is a third of the ridge, and only its middle is clear of the smoothing.
      points = ridge_points(svg)
      for at, percent in percents {
        (from, to) =
          (points[(4 * at + 1) * points.size / 12], points[(4 * at + 3) * points.size / 12])
        slope = (from.1 - to.1) / (to.0 - from.0)
        expect (slope * 100.0 / F64(percent * exaggeration) - 1.0).abs() < 0.005
      }
    }
  })
}

test "one card never replaces another" with scenarios {
  with_tool(() => {
    write_file("Ridge.gpx", ridge())
    expect make_cards("walks/ridge.gpx Ridge.gpx")
      == refusal("Ridge.gpx: another hike's card is also called Ridge.svg")
  })
}

test "a card that can't be saved is reported" with scenarios {
  with_tool(() => {
    write_file("cards", "not a folder")
    expect make_cards("walks/ridge.gpx").exit_code == 3
  })
}

test "whatever fails, a card is the old one or the new one" with scenarios {
  with_tool(() => {
    write_file("short.gpx", gpx_north([2000, 2010], 100))
    expect make_cards("short.gpx --exaggeration 1").exit_code == 0
    check_all_or_nothing("--out cards short.gpx")
  })
}

// 1.2 km on the level, with these waypoints.
fn level_walk(waypoints: Str = "") -> Text {
  gpx_of(points_north(List.filled(13, 2000), 100), waypoints, has_times: false)
}

test "a plural gives a waypoint its kind, unless it has one" with scenarios {
  waypoints = [
    (300.0, "<name>A</name><type>Mineral Springs</type>"),
    (600.0, "<name>B</name><type>Path passes the bridge</type>"),
    (900.0, "<name>C</name><type>springs</type><sym>pass</sym>"),
  ].map(((north, inside)) => "<wpt lat='{latitude(north)}' lon='44.6'>{inside}</wpt>")
  expected = Summary {
    ..level("1.2", "20 min"),
    landmarks: [
      "A (spring) at 0.3 km: 5 min out, 5 min back",
      "B (bridge) at 0.6 km: 10 min out, 10 min back",
      "C (pass) at 0.9 km: 15 min out, 15 min back",
    ],
  }

  with_tool(() => {
    write_file("a.gpx", level_walk(waypoints.join("")))
    expect make_cards("a.gpx") == expected.printed()
  })
}

test "a list may have decimal commas, empty rows and plurals" with scenarios {
  rows = "springs;A;42,6026980;44,6\n;;;\nხიდები;B;42,6080939;44,6\n ; ; ; \n"
  expected = Summary {
    ..level("1.2", "20 min"),
    landmarks: [
      "A (spring) at 0.3 km: 5 min out, 5 min back",
      "B (bridge) at 0.9 km: 15 min out, 15 min back",
    ],
  }

  with_tool(() => {
    write_file("a.gpx", level_walk())
    write_file("l.csv", "kind;name;lat;lon\n{rows}")
    expect make_cards("a.gpx --landmarks l.csv") == expected.printed()
  })
}

test "a number with two commas is refused, on a line that counts empty rows" with scenarios {
  rows = [",,,", `spring,A,"42,6026980","44,6"`, `bridge,B,"42,608,1","44,6"`]
  with_tool(() => {
    write_file("a.gpx", level_walk())
    write_file("l.csv", "kind,name,lat,lon\n{rows.join("\n")}\n")
    expect make_cards("a.gpx --landmarks l.csv")
      == refusal("l.csv: line 4: expected a lat from -90 to 90 and a lon from -180 to 180")
  })
}

// 4.4 km due north at 10%. In 2 hours, the furthest turn is at 3.2 km.
fn long_climb(waypoints: Str) -> Text { gpx_through([(0, 0, 2000), (4405, 0, 2440)], waypoints) }

const long_climb_summary = Summary { km: "4.4", to: 2440, way: :one_way("1 h 35", "1 h 10") }

test "the advice, the heading and the mark all move to a landmark" with scenarios {
  advice = "Half day (2 h): turn around at Stone slab (bridge), 3.0 km, 1 h 05 out, 45 min back."
  with_tool(() => {
    expect make_card_from(long_climb(waypoint("Stone slab", "bridge", 2980, 10)), "--half-day 2h")
      == Summary {
        ..long_climb_summary,
        landmarks: ["Stone slab (bridge) at 3.0 km: 1 h 05 out, 45 min back"],
        advice,
      }.printed()

    expect saved_texts("advice") == [advice]
    expect saved_texts("name") == ["Half-day turnaround", "Stone slab"]
    expect saved_texts("height") == ["2297 m", "2297 m"]
    expect saved_texts("times") == ["1 h 05 out, 45 min back", "1 h 05 out, 45 min back"]
  })
}

test "the turnaround moves to the nearest of the landmarks" with scenarios {
  waypoints = waypoint("Birch spring", "spring", 2830, 10)
    + waypoint("Log bridge", "bridge", 3110, -15)
    + waypoint("Sheep saddle", "pass", 4190, 0)
  expected = Summary {
    ..long_climb_summary,
    landmarks: [
      "Birch spring (spring) at 2.8 km: 1 h 05 out, 45 min back",
      "Log bridge (bridge) at 3.1 km: 1 h 10 out, 50 min back",
      "Sheep saddle (pass) at 4.2 km: 1 h 30 out, 1 h 05 back",
    ],
    advice: "Half day (2 h): turn around at Log bridge (bridge), 3.1 km, 1 h 10 out, 50 min back.",
  }.printed()

  with_tool(() => {
    expect make_card_from(long_climb(waypoints), "--half-day 2h") == expected
  })
}

test "a landmark that's too far back, or too near the start, doesn't count" with scenarios {
  with_tool(() => {
    expect make_card_from(long_climb(waypoint("Birch spring", "spring", 2620, 10)), "--half-day 2h")
      == Summary {
        ..long_climb_summary,
        landmarks: ["Birch spring (spring) at 2.6 km: 1 h out, 40 min back"],
        advice: "Half day (2 h): turn around at 3.2 km, 1 h 10 out, 50 min back.",
      }.printed()

    village = long_climb(waypoint("Village spring", "spring", 220, 10))
    expect make_card_from(village, "--half-day 20m")
      == Summary {
        ..long_climb_summary,
        landmarks: ["Village spring (spring) at 0.2 km: 5 min out, 5 min back"],
        advice: "Half day (20 min): turn around at 0.4 km, 10 min out, 10 min back.",
      }.printed()
  })
}

test "a landmark that would bring a guest home late doesn't count" with scenarios {
  late = waypoint("Log bridge", "bridge", 3300, 0)
  late_line = "Log bridge (bridge) at 3.3 km: 1 h 15 out, 50 min back"
  earlier = waypoint("Birch spring", "spring", 2830, 0)
  with_tool(() => {
    expect make_card_from(long_climb(late), "--half-day 2h")
      == Summary {
        ..long_climb_summary,
        landmarks: [late_line],
        advice: "Half day (2 h): turn around at 3.2 km, 1 h 10 out, 50 min back.",
      }.printed()

    expect make_card_from(long_climb(late + earlier), "--half-day 2h")
      == Summary {
        ..long_climb_summary,
        landmarks: ["Birch spring (spring) at 2.8 km: 1 h 05 out, 45 min back", late_line],
        advice: "Half day (2 h): turn around at Birch spring (spring), 2.8 km, 1 h 05 out, 45 min back.",
      }.printed()
  })
}

test "with time for the whole way and back, the mark stays at the end" with scenarios {
  with_tool(() => {
    expect make_card_from(long_climb(waypoint("Sheep saddle", "pass", 4190, 0)))
      == Summary {
        ..long_climb_summary,
        landmarks: ["Sheep saddle (pass) at 4.2 km: 1 h 30 out, 1 h 05 back"],
      }.printed()

    expect saved_texts("times")[0] == "1 h 35 out, 1 h 10 back"
  })
}

test "of landmarks that are tied, the turnaround names the first" with scenarios {
  recording = gpx_through([(0, 0, 2000), (3105, 0, 2310), (2661, 20, 2266), (0, 20, 2000)])
  position = "{latitude(2175.0)},{longitude(5.0)}"
  expected = """
    Hike
      3.1 km, from 2000 m to 2310 m, with 310 m of ascent and 0 m of descent
      climb    +310 m  0.0 km to 3.1 km
      მჟავე წყარო (spring) at 2.2 km: 50 min out, 35 min back
      Log bridge (bridge) at 2.2 km: 50 min out, 35 min back
      End at 3.1 km: 1 h 10 out, 50 min back
      Half day (1 h 30): turn around at მჟავე წყარო (spring), 2.2 km, 50 min out, 35 min back.

    """
  rows = "spring,მჟავე წყარო,{position}\nbridge,Log bridge,{position}"
  with_tool(() => {
    write_file("l.csv", "kind,name,lat,lon\n{rows}")
    expect make_card_from(recording, "--landmarks l.csv --half-day 1h30m")
      == CommandResult { stdout: expected, stderr: way_out_warning }
  })
}

test "the way to a landmark is measured along the route" with scenarios {
  // The route doubles back, so the spring is 300 m from the mark as the crow flies.
  corners = [(0, 0, 2000), (2200, 0, 2220), (2200, 300, 2250), (405, 300, 2430)]
  recording = gpx_through(corners, waypoint("Birch spring", "spring", 1420, 0))
  expected = """
    Hike
      4.3 km, from 2000 m to 2430 m, with 430 m of ascent and 0 m of descent
      climb    +430 m  0.0 km to 4.3 km
      Birch spring (spring) at 1.4 km: 35 min out, 25 min back
      End at 4.3 km: 1 h 35 out, 1 h 05 back
      Half day (2 h): turn around at 3.2 km, 1 h 10 out, 50 min back.

    """
  with_tool(() => {
    expect make_card_from(recording, "--half-day 2h") == CommandResult { stdout: expected }
  })
}

test "a long name is cut short in the heading, and printed in full" with scenarios {
  name = "The old stone slab below the shepherds' summer huts, by the second ford"
  rest = "(bridge), 3.0 km, 1 h 05 out, 45 min back."
  with_tool(() => {
    expect make_card_from(long_climb(waypoint(name, "bridge", 2980, 0)), "--half-day 2h").stdout
      .ends_with("  Half day (2 h): turn around at {name} {rest}\n")
    expect saved_texts("advice")
      == ["Half day (2 h): turn around at The old stone slab below the shephe… {rest}"]
  })
}

test "the advice doesn't name a spring from a bend below it" with scenarios {
  corners = [(0, 0, 2000), (2600, 0, 2260), (2640, 500, 2310), (2680, 0, 2360), (4000, 0, 2500)]
  recording = gpx_through(corners, waypoint("Upper spring", "spring", 2680, 0))
  expected = """
    Hike
      4.9 km, from 2000 m to 2500 m, with 500 m of ascent and 0 m of descent
      climb    +500 m  0.0 km to 4.9 km
      Upper spring (spring) at 2.6 km: 1 h out, 40 min back
      Upper spring (spring) at 3.6 km: 1 h 20 out, 55 min back
      End at 4.9 km: 1 h 50 out, 1 h 15 back
      Half day (1 h 45): turn around at 2.8 km, 1 h out, 45 min back.

    """
  with_tool(() => {
    expect make_card_from(recording, "--half-day 1h45m") == CommandResult { stdout: expected }
  })
}

test "the advice names a bridge between two banks, and no spring on the far one" with scenarios {
  recording = gpx_through(
    [(0, 0, 2000), (9000, 0, 2000), (9000, 80, 2000), (7500, 80, 2000), (7500, 1000, 2000)],
    waypoint("Far spring", "spring", 7900, 80) + waypoint("Old bridge", "bridge", 7700, 45),
  )
  expected = """
    Hike
      11.5 km, from 2000 m to 2000 m, with 0 m of ascent and 0 m of descent
      level       0 m  0.0 km to 11.5 km
      Old bridge (bridge) at 7.7 km: 2 h out, 2 h back
      Far spring (spring) at 7.9 km: 2 h out, 2 h back
      Far spring (spring) at 10.2 km: 2 h 35 out, 2 h 35 back
      Old bridge (bridge) at 10.4 km: 2 h 40 out, 2 h 40 back
      End at 11.5 km: 2 h 55 out, 2 h 55 back
      Half day (4 h): turn around at Old bridge (bridge), 7.7 km, 2 h out, 2 h back.

    """
  with_tool(() => {
    expect make_card_from(recording) == CommandResult { stdout: expected }
  })
}
