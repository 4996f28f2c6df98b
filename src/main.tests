// These tests run the real main on a simulated machine, to try its options, files and failures.
// Those in scenes/ use the same helpers, and have a file for each subject.
import server/scenarios { CommandResult, check_all_or_nothing, read_file, run_command, write_file }
import ./drawn { find, ridge_points }
import ./printed {
  Summary, break_warning, goes_nowhere, leap_warning, level, refusal, steady_climb_summary,
  stray_warning, way_out_warning,
}
import ./walks {
  Point, Walk, gpx_north, gpx_of, gpx_through, latitude, longitude, on_the_flat, points_north,
  steady_climb, waypoint,
}

// 8 km: up 400 m, a bump of 6 m, up 200 m more, and then down 300 m. Filtering takes 3 m off the
// top.
fn ridge(extra: Str = "") -> Text {
  gpx_north([2000, 2200, 2400, 2394, 2400, 2600, 2500, 2400, 2300], 1000, extra)
}

pub fn with_tool(scene: fn()) {
  scenarios.run(main, autostart: false, files: [("walks/ridge.gpx", ridge())], scene)
}

pub fn make_cards(arguments: Str) -> CommandResult { run_command("--out cards {arguments}") }

pub fn make_card_from(recording: Str, options: Str = "") -> CommandResult {
  write_file("a.gpx", recording)
  make_cards("a.gpx {options}")
}

pub fn make_card_of(points: [Point], options: Str = "") -> CommandResult {
  make_card_from(gpx_of(points), options)
}

// The texts of this class on the card that was saved last.
pub fn saved_texts(class: Str) -> List<Text> {
  svg = read_file("cards/a.svg") else panic("it was saved")
  find(svg, class).map(element => "{element.text.trim()}")
}

test "a hike's summary has its totals, sections and times" with scenarios {
  expected = """
    ridge
      8.0 km, from 2000 m to 2300 m, with 597 m of ascent and 297 m of descent
      climb    +597 m  0.0 km to 5.0 km
      descent  -297 m  5.0 km to 8.0 km
      End at 8.0 km: 2 h 50 out, 2 h 40 back
      Half day (4 h): turn around at 5.6 km, 2 h 10 out, 1 h 50 back.

    """
  with_tool(() => {
    expect make_cards("walks/ridge.gpx")
      == CommandResult { stdout: expected, stderr: break_warning(8, "1.0", "walks/ridge.gpx") }
  })
}

test "a saved card's heading says what the summary does" with scenarios {
  with_tool(() => {
    expect make_cards("walks/ridge.gpx").exit_code == 0
    svg = read_file("cards/ridge.svg") else panic("it was saved")
    expect find(svg, "facts")[0].text
      == "8.0 km · 597 m up, 297 m down · from 2000 m to 2300 m · 2 h 50 out, 2 h 40 back"
    expect find(svg, "advice")[0].text
      == "Half day (4 h): turn around at 5.6 km, 2 h 10 out, 1 h 50 back."
  })
}

test "the threshold and the half day can be changed" with scenarios {
  with_tool(() => {
    printed = make_cards("walks/ridge.gpx --noise 4 --half-day 6h").stdout
    expect printed.count("climb") == 2
    expect printed.contains("Half day (6 h): there's time for the whole way and back.")
    expect make_cards("walks/ridge.gpx --half-day 5m").stdout.contains("no time to set out")
    expect make_cards("walks/ridge.gpx --noise 0").exit_code == 2
    expect make_cards("walks/ridge.gpx --half-day 0s").exit_code == 2
  })
}

test "a loop fits in a half day if walking on is quick enough" with scenarios {
  corners = [(0, 0), (3336, 0), (3336, 3274), (0, 3274), (0, 0)]
  points = corners.map(((north, east)) => Point(north, east, 9))
  with_tool(() => {
    write_file("loop.gpx", gpx_of(points, has_times: false))
    expect make_cards("loop.gpx").stdout.contains("there's time for the whole round trip")
    expect make_cards("loop.gpx --half-day 3h").stdout.contains("at 6.0 km, 1 h 30 out")
  })
}

// Due north on the flat, and then back to a place that's 90 m east of the start.
fn open_loop(length: Int, end_meters: Int) -> List<Point> {
  [Point(0, 0, 2000, 0), Point(length / 2, 0, 2000, 7200), Point(0, 90, end_meters, 14_400)]
}

test "a round trip has to leave time to get from its end to the start" with scenarios {
  with_tool(() => {
    // On the flat, 16 km take exactly the half day.
    expect make_card_of(open_loop(15_900, 2000), "--as-recorded").stdout
      .contains("time for the whole round trip")
    expect make_card_of(open_loop(15_960, 2000), "--as-recorded").stdout.contains("turn around at")

    // This one ends on top of a cliff, 200 m above its start.
    cliff = make_card_of(open_loop(15_000, 2200)).stdout
    expect cliff.contains("15.0 km, from")
      and cliff.contains("Round trip: 4 h 25, or 4 h 10 in reverse")
      and cliff.contains("turn around at")

    // Such a cliff takes 24 minutes down, and 35 up. These hikes leave 28 and 31.
    expect make_card_of(open_loop(13_400, 2200)).stdout.contains("time for the whole round trip")
    expect make_card_of(open_loop(14_600, 1800)).stdout.contains("turn around at")
  })
}

test "a file that isn't a hike is refused" with scenarios {
  with_tool(() => {
    expect make_cards("x.gpx") == refusal("x.gpx: no such file or folder")
    write_file("x.gpx", "lat,lon\n")
    expect make_cards("x.gpx") == refusal("x.gpx: expected GPX track points with heights")
    write_file("x.gpx", "<gpx>\n<trk>")
    expect make_cards("x.gpx") == refusal("x.gpx: line 2: the file is cut short")
    write_file("x.gpx", gpx_north([2000, 2001, 2000], 1))
    expect make_cards("x.gpx") == refusal("x.gpx: the track never leaves its start")
  })
}

test "points with no height are reported" with scenarios {
  with_tool(() => {
    write_file("x.gpx", ridge().replace("<ele>2500</ele>", ""))
    outcome = make_cards("x.gpx")
    expect outcome.exit_code == 0
    expect outcome.stderr
      == "hike-cards: x.gpx: left out 1 point with no height\n" + break_warning(7, "2.0", "x.gpx")
  })
}

test "landmarks from the recording and the list get times both ways" with scenarios {
  with_tool(() => {
    write_file(
      "x.gpx",
      ridge(
        "<wpt lat='{latitude(5000.0)}' lon='44.6'><name>Goat Pass</name></wpt>"
          + "<wpt lat='42' lon='44'><name>Far bridge</name></wpt>"
          + "<wpt lat='42' lon='44'><name>Lunch</name></wpt>"
      ),
    )
    write_file("l.csv", "kind,name,lat,lon\nspring,,{latitude(1500.0)},44.6\npass,Typo,44.6,42.6")
    outcome = make_cards("x.gpx --landmarks l.csv")
    expect outcome.stdout.contains("""
        Spring (spring) at 1.5 km: 50 min out, 35 min back
        Goat Pass (pass) at 5.0 km: 2 h 05 out, 1 h 35 back
      """)
    expect outcome.stderr.lines() == [
      break_warning(8, "1.0", "x.gpx").trim_end(),
      "hike-cards: x.gpx: left out, as not a spring, bridge or pass: 'Lunch'",
      "hike-cards: x.gpx: left out, as not on the way: 'Far bridge'",
      "hike-cards: l.csv: left out, as not on the way: 'Typo'",
    ]

    write_file("l.csv", "kind,name,lat,lon\nlake,,1,1")
    expect make_cards("walks/ridge.gpx --landmarks l.csv")
      == refusal("l.csv: line 2: expected spring, bridge or pass")
  })
}

test "a listed landmark only has to be on one of the hikes" with scenarios {
  with_tool(() => {
    write_file("short.gpx", gpx_north([2000, 2100], 900))
    write_file("l.csv", "kind,name,lat,lon\npass,Goat Pass,{latitude(5000.0)},44.6")
    expect make_cards("short.gpx walks/ridge.gpx --landmarks l.csv").stderr
      == break_warning(1, "0.9", "short.gpx") + break_warning(8, "1.0", "walks/ridge.gpx")
    expect read_file("cards/ridge.svg")?.contains("Goat Pass") == true
    expect read_file("cards/short.svg")?.contains("Goat Pass") == false
  })
}

test "each hike gets a card, unless any input is bad" with scenarios {
  with_tool(() => {
    write_file("ტბა.GPX", gpx_north([2000, 2100], 900))
    expect make_cards("walks/ridge.gpx missing.gpx").exit_code == 1
    expect read_file("cards/ridge.svg") is none

    expect make_cards("walks/ridge.gpx ტბა.GPX --exaggeration 5").exit_code == 0
    for name in ["ridge", "ტბა"] {
      expect read_file("cards/{name}.svg") is some(svg) and svg.contains("exaggeration ×5.")
    }
  })
}

test "the saved cards draw every slope at the exaggeration that they name" with scenarios {
  (option, exaggeration) = each(("", 3), ("--exaggeration 7", 7))

  // The width limits the first hike's scale, and the height limits the second's.
  hikes = [("long", 2000, [2, -1, 3]), ("steep", 400, [40, 25, -30])]
  with_tool(() => {
    for (name, leg, percents) in hikes {
      meters = List.filled_by(4, at => 2000 + percents[..at].sum() * leg / 100)
      write_file("{name}.gpx", gpx_north(meters, leg))
    }

    expect make_cards("long.gpx steep.gpx {option}").exit_code == 0
    for (name, _, percents) in hikes {
      svg = read_file("cards/{name}.svg") else panic("it was saved")
      expect find(svg, "note")[0].text.ends_with("Vertical exaggeration ×{exaggeration}.")

      // Each leg is a third of the ridge, and only its middle is clear of the smoothing.
      points = ridge_points(svg)
      for at, percent in percents {
        (from, to) =
          (points[(4 * at + 1) * points.size / 12], points[(4 * at + 3) * points.size / 12])
        slope = (from.1 - to.1) / (to.0 - from.0)
        expect (slope * 100.0 / F64(percent * exaggeration) - 1.0).abs() < 0.005
      }
    }
  })
}

test "one card never replaces another" with scenarios {
  with_tool(() => {
    write_file("Ridge.gpx", ridge())
    expect make_cards("walks/ridge.gpx Ridge.gpx")
      == refusal("Ridge.gpx: another hike's card is also called Ridge.svg")
  })
}

test "a card that can't be saved is reported" with scenarios {
  with_tool(() => {
    write_file("cards", "not a folder")
    expect make_cards("walks/ridge.gpx").exit_code == 3
  })
}

test "whatever fails, a card is the old one or the new one" with scenarios {
  with_tool(() => {
    write_file("short.gpx", gpx_north([2000, 2010], 100))
    expect make_cards("short.gpx --exaggeration 1").exit_code == 0
    check_all_or_nothing("--out cards short.gpx")
  })
}

test "a recording that's all one rest is refused, even if its height leaps" with scenarios {
  points = List.filled_by(24, at => {
    Point(at % 2 * 20, 0, if at < 12 { 2000 } else { 1880 }, at * 30)
  })

  warning = leap_warning(1, points[11].time(), points[12].time())
  with_tool(() => {
    expect make_card_of(points) == refusal(goes_nowhere, warning)
  })
}

// 1.2 km on the level, with these waypoints.
fn level_walk(waypoints: Str = "") -> Text {
  gpx_of(points_north(List.filled(13, 2000), 100), waypoints, has_times: false)
}

test "a plural gives a waypoint its kind, unless it has one" with scenarios {
  waypoints = [
    (300.0, "<name>A</name><type>Mineral Springs</type>"),
    (600.0, "<name>B</name><type>Path passes the bridge</type>"),
    (900.0, "<name>C</name><type>springs</type><sym>pass</sym>"),
  ].map(((north, inside)) => "<wpt lat='{latitude(north)}' lon='44.6'>{inside}</wpt>")
  expected = Summary {
    ..level("1.2", "20 min"),
    landmarks: [
      "A (spring) at 0.3 km: 5 min out, 5 min back",
      "B (bridge) at 0.6 km: 10 min out, 10 min back",
      "C (pass) at 0.9 km: 15 min out, 15 min back",
    ],
  }

  with_tool(() => {
    write_file("a.gpx", level_walk(waypoints.join("")))
    expect make_cards("a.gpx") == expected.printed()
  })
}

test "a list may have decimal commas, empty rows and plurals" with scenarios {
  rows = "springs;A;42,6026980;44,6\n;;;\nხიდები;B;42,6080939;44,6\n ; ; ; \n"
  expected = Summary {
    ..level("1.2", "20 min"),
    landmarks: [
      "A (spring) at 0.3 km: 5 min out, 5 min back",
      "B (bridge) at 0.9 km: 15 min out, 15 min back",
    ],
  }

  with_tool(() => {
    write_file("a.gpx", level_walk())
    write_file("l.csv", "kind;name;lat;lon\n{rows}")
    expect make_cards("a.gpx --landmarks l.csv") == expected.printed()
  })
}

test "a number with two commas is refused, on a line that counts empty rows" with scenarios {
  rows = [",,,", `spring,A,"42,6026980","44,6"`, `bridge,B,"42,608,1","44,6"`]
  with_tool(() => {
    write_file("a.gpx", level_walk())
    write_file("l.csv", "kind,name,lat,lon\n{rows.join("\n")}\n")
    expect make_cards("a.gpx --landmarks l.csv")
      == refusal("l.csv: line 4: expected a lat from -90 to 90 and a lon from -180 to 180")
  })
}

// 5.5 km: steeply up to a pass, and gently down to a bridge that's 500 m from the finish.
fn pass_loop(pass_east: Int = 0, bridge_east: Int = 500) -> Text {
  gpx_through(
    [(0, 0, 2000), (1200, 0, 2300), (1200, 1550, 2200), (0, 1550, 2100), (0, 0, 2000)],
    waypoint("P", "pass", 1200, pass_east) + waypoint("B", "bridge", 0, bridge_east),
  )
}

test "a loop's text and card show the way on" with scenarios {
  expected = """
    Hike
      5.5 km, from 2000 m to 2000 m, with 298 m of ascent and 298 m of descent
      climb    +298 m  0.0 km to 1.2 km
      descent  -298 m  1.2 km to 5.5 km
      P (pass) at 1.2 km: 45 min out, 35 min back, 1 h on
      B (bridge) at 5.0 km: 1 h 35 out, 1 h 45 back, 10 min on
      Round trip: 1 h 45, or 1 h 55 in reverse
      Quicker to walk on from 2.1 km
      Half day (2 h): there's time for the whole round trip.

    """
  with_tool(() => {
    expect make_card_from(pass_loop(), "--half-day 2h") == CommandResult { stdout: expected }
    expect saved_texts("facts")[0].ends_with("2000 m · Round trip: 1 h 45, or 1 h 55 in reverse")
    expect saved_texts("name")[1..] == ["Quicker to walk on from 2.1 km", "P", "B"]
    expect saved_texts("times")[1..] == [
      "55 min out, 50 min back, 50 min on",
      "45 min out, 35 min back, 1 h on",
      "1 h 35 out, 1 h 45 back, 10 min on",
    ]
  })
}

test "a round trip has to fit the half day once it's rounded" with scenarios {
  // It takes 50.8 minutes, with the gap of 90 m.
  corners = [(0, 0, 2000), (846, 0, 2000), (846, 846, 2000), (0, 846, 2000), (0, 90, 2000)]
  recording = gpx_through(corners, waypoint("B", "bridge", 0, 480))
  expected = """
    Hike
      3.3 km, from 2000 m to 2000 m, with 0 m of ascent and 0 m of descent
      level       0 m  0.0 km to 3.3 km
      B (bridge) at 2.9 km: 45 min out, 45 min back, 10 min on
      Round trip: 55 min, or 55 min in reverse
      Quicker to walk on from 1.7 km
      Half day (52 min): turn around at 1.6 km, 25 min out, 25 min back.

    """
  with_tool(() => {
    expect make_card_from(recording, "--half-day 52m") == CommandResult { stdout: expected }
    expect saved_texts("times")[0] == "25 min out, 25 min back"
    expect make_card_from(recording, "--half-day 55m").stdout.contains("the whole round trip")
    expect saved_texts("times")[0] == "55 min"
  })
}

test "a loop that ends below a cliff is quicker to retrace" with scenarios {
  corners = [(0, 0, 2289), (260, 0, 2212), (260, 260, 2136), (0, 260, 2059), (0, 60, 2000)]
  expected = """
    Hike
      1.0 km, from 2289 m to 2000 m, with 0 m of ascent and 289 m of descent
      descent  -289 m  0.0 km to 1.0 km
      Round trip: 1 h 20, or 1 h 20 in reverse
      Half day (1 h 15): there's time for the whole way and back.

    """
  with_tool(() => {
    expect make_card_from(gpx_through(corners), "--half-day 1h15m")
      == CommandResult { stdout: expected }
    expect saved_texts("name") == ["Half-day turnaround"]
  })
}

// 1.8 km up past a spring. On the way home, the receiver is 30 m to the east and 5 m too high.
fn spring_and_back() -> Text {
  corners = [(0, 0, 2000), (1800, 0, 2180), (1500, 30, 2155), (0, 30, 2005)]
  gpx_through(corners, waypoint("A", "spring", 600, 10))
}

test "a walk that's there and back gets the text and the card of its way out" with scenarios {
  expected = """
    Hike
      1.8 km, from 2000 m to 2180 m, with 180 m of ascent and 0 m of descent
      climb    +180 m  0.0 km to 1.8 km
      A (spring) at 0.6 km: 15 min out, 10 min back
      End at 1.8 km: 40 min out, 30 min back
      Half day (4 h): there's time for the whole way and back.

    """
  one_way = gpx_through([(0, 0, 2000), (1800, 0, 2180)], waypoint("A", "spring", 600, 10))
  with_tool(() => {
    expect make_card_from(spring_and_back())
      == CommandResult { stdout: expected, stderr: way_out_warning }
    svg = read_file("cards/a.svg")
    for options in ["", "--as-recorded"] {
      expect make_card_from(one_way, options) == CommandResult { stdout: expected }
      expect read_file("cards/a.svg") == svg
    }
  })
}

test "as recorded, a walk that's there and back is a loop" with scenarios {
  expected = """
    Hike
      3.6 km, from 2000 m to 2005 m, with 178 m of ascent and 173 m of descent
      climb    +178 m  0.0 km to 1.8 km
      descent  -173 m  1.8 km to 3.6 km
      A (spring) at 0.6 km: 15 min out, 10 min back, 55 min on
      A (spring) at 3.0 km: 1 h out, 55 min back, 10 min on
      Round trip: 1 h 10, or 1 h 10 in reverse
      Quicker to walk on from 1.8 km
      Half day (4 h): there's time for the whole round trip.

    """
  with_tool(() => {
    expect make_card_from(spring_and_back(), "--as-recorded") == CommandResult { stdout: expected }
  })
}

test "a detour of 150 m on the way home makes a loop" with scenarios {
  corners = [(0, 0), (1760, 0), (1200, 0), (1000, 150), (800, 0), (0, 0)]
  recording = gpx_through(on_the_flat(corners))
  expected = Summary { km: "3.6", way: :round_trip("55 min", "1.8") }
  with_tool(() => { expect make_card_from(recording) == expected.printed() })
}

test "a waypoint or a listed landmark that's only on the way home makes a loop" with scenarios {
  corners = [(0, 0, 2000), (1790, 0, 2000), (1500, 80, 2000), (300, 80, 2000), (0, 0, 2000)]
  expected = Summary {
    km: "3.6",
    landmarks: ["A (spring) at 2.8 km: 45 min out, 45 min back, 15 min on"],
    way: :round_trip("55 min", "1.8"),
  }.printed()

  with_tool(() => {
    expect make_card_from(gpx_through(corners, waypoint("A", "spring", 800, 150))) == expected
    write_file("l.csv", "kind,name,lat,lon\nspring,A,{latitude(800.0)},{longitude(150.0)}")
    expect make_card_from(gpx_through(corners), "--landmarks l.csv") == expected
    expect make_card_from(gpx_through(corners)).stderr == way_out_warning
  })
}

test "a knoll of 60 m on the way home makes a loop" with scenarios {
  recording = gpx_through([
    (0, 0, 2000),
    (1790, 0, 2000),
    (1500, 80, 2000),
    (1200, 80, 2000),
    (900, 80, 2060),
    (600, 80, 2000),
    (300, 80, 2000),
    (0, 0, 2000),
  ])
  expected = """
    Hike
      3.6 km, from 2000 m to 2000 m, with 56 m of ascent and 56 m of descent
      climb     +56 m  0.0 km to 2.7 km
      descent   -56 m  2.7 km to 3.6 km
      Round trip: 1 h, or 1 h in reverse
      Quicker to walk on from 2.0 km
      Half day (4 h): there's time for the whole round trip.

    """
  with_tool(() => {
    expect make_card_from(recording) == CommandResult { stdout: expected }
  })
}

test "strays, leaps and breaks on the way home still get their warnings" with scenarios {
  // The stray would be the far point, if it stayed.
  home = [(1170, 5000, 1230), (1140, 0, 1260), (840, 0, 1290), (0, 0, 2400)].map(
    ((north, east, second)) => Point(north, east, 2000 + north / 10, second)
  )
  warnings =
    stray_warning(1) + leap_warning(1, home[1].time(), home[2].time()) + break_warning(1, "0.8")
  with_tool(() => {
    expect make_card_of(steady_climb() + home)
      == steady_climb_summary.printed(warnings + way_out_warning)
  })
}

test "wandering during a rest doesn't move the far point" with scenarios {
  out = List.filled_by(32, at => Point(at * 40, 0, 2000, at * 30))
  rest = List.filled_by(60, at => {
    Point([1255, 1240, 1225, 1240][at % 4], 0, 2000, 960 + at * 30)
  })

  home = out.reversed().map(point => Point { ..point, second: 3690 - point.second })
  with_tool(() => {
    expect make_card_of(out + rest + home) == level("1.2", "20 min").printed(way_out_warning)
  })
}

test "a long glitch can pass for the far point, with the warning about leaps" with scenarios {
  points = [
    (0, 0, 0),
    (150, 0, 150),
    (150, 2000, 180),
    (150, 2000, 360),
    (150, 0, 390),
    (0, 0, 540),
  ].map(((north, east, second)) => Point(north, east, 2000, second))
  with_tool(() => {
    expect make_card_of(points).stderr
      == leap_warning(2, points[1].time(), points[2].time()) + way_out_warning
  })
}

// 4.4 km due north at 10%. In 2 hours, the furthest turn is at 3.2 km.
fn long_climb(waypoints: Str) -> Text { gpx_through([(0, 0, 2000), (4405, 0, 2440)], waypoints) }

const long_climb_summary = Summary { km: "4.4", to: 2440, way: :one_way("1 h 35", "1 h 10") }

test "the advice, the heading and the mark all move to a landmark" with scenarios {
  advice = "Half day (2 h): turn around at Stone slab (bridge), 3.0 km, 1 h 05 out, 45 min back."
  with_tool(() => {
    expect make_card_from(long_climb(waypoint("Stone slab", "bridge", 2980, 10)), "--half-day 2h")
      == Summary {
        ..long_climb_summary,
        landmarks: ["Stone slab (bridge) at 3.0 km: 1 h 05 out, 45 min back"],
        advice,
      }.printed()

    expect saved_texts("advice") == [advice]
    expect saved_texts("name") == ["Half-day turnaround", "Stone slab"]
    expect saved_texts("height") == ["2297 m", "2297 m"]
    expect saved_texts("times") == ["1 h 05 out, 45 min back", "1 h 05 out, 45 min back"]
  })
}

test "the turnaround moves to the nearest of the landmarks" with scenarios {
  waypoints = waypoint("Birch spring", "spring", 2830, 10)
    + waypoint("Log bridge", "bridge", 3110, -15)
    + waypoint("Sheep saddle", "pass", 4190, 0)
  expected = Summary {
    ..long_climb_summary,
    landmarks: [
      "Birch spring (spring) at 2.8 km: 1 h 05 out, 45 min back",
      "Log bridge (bridge) at 3.1 km: 1 h 10 out, 50 min back",
      "Sheep saddle (pass) at 4.2 km: 1 h 30 out, 1 h 05 back",
    ],
    advice: "Half day (2 h): turn around at Log bridge (bridge), 3.1 km, 1 h 10 out, 50 min back.",
  }.printed()

  with_tool(() => {
    expect make_card_from(long_climb(waypoints), "--half-day 2h") == expected
  })
}

test "a landmark that's too far back, or too near the start, doesn't count" with scenarios {
  with_tool(() => {
    expect make_card_from(long_climb(waypoint("Birch spring", "spring", 2620, 10)), "--half-day 2h")
      == Summary {
        ..long_climb_summary,
        landmarks: ["Birch spring (spring) at 2.6 km: 1 h out, 40 min back"],
        advice: "Half day (2 h): turn around at 3.2 km, 1 h 10 out, 50 min back.",
      }.printed()

    village = long_climb(waypoint("Village spring", "spring", 220, 10))
    expect make_card_from(village, "--half-day 20m")
      == Summary {
        ..long_climb_summary,
        landmarks: ["Village spring (spring) at 0.2 km: 5 min out, 5 min back"],
        advice: "Half day (20 min): turn around at 0.4 km, 10 min out, 10 min back.",
      }.printed()
  })
}

test "a landmark that would bring a guest home late doesn't count" with scenarios {
  late = waypoint("Log bridge", "bridge", 3300, 0)
  late_line = "Log bridge (bridge) at 3.3 km: 1 h 15 out, 50 min back"
  earlier = waypoint("Birch spring", "spring", 2830, 0)
  with_tool(() => {
    expect make_card_from(long_climb(late), "--half-day 2h")
      == Summary {
        ..long_climb_summary,
        landmarks: [late_line],
        advice: "Half day (2 h): turn around at 3.2 km, 1 h 10 out, 50 min back.",
      }.printed()

    expect make_card_from(long_climb(late + earlier), "--half-day 2h")
      == Summary {
        ..long_climb_summary,
        landmarks: ["Birch spring (spring) at 2.8 km: 1 h 05 out, 45 min back", late_line],
        advice: "Half day (2 h): turn around at Birch spring (spring), 2.8 km, 1 h 05 out, 45 min back.",
      }.printed()
  })
}

test "with time for the whole way and back, the mark stays at the end" with scenarios {
  with_tool(() => {
    expect make_card_from(long_climb(waypoint("Sheep saddle", "pass", 4190, 0)))
      == Summary {
        ..long_climb_summary,
        landmarks: ["Sheep saddle (pass) at 4.2 km: 1 h 30 out, 1 h 05 back"],
      }.printed()

    expect saved_texts("times")[0] == "1 h 35 out, 1 h 10 back"
  })
}

test "a loop turns around at a landmark with no time on, unless it all fits" with scenarios {
  recording = pass_loop(420, 520)
  expected = """
    Hike
      5.5 km, from 2000 m to 2000 m, with 298 m of ascent and 298 m of descent
      climb    +298 m  0.0 km to 1.2 km
      descent  -298 m  1.2 km to 5.5 km
      P (pass) at 1.6 km: 50 min out, 40 min back, 55 min on
      B (bridge) at 5.0 km: 1 h 35 out, 1 h 45 back, 10 min on
      Round trip: 1 h 45, or 1 h 55 in reverse
      Quicker to walk on from 2.1 km
      Half day (1 h 40): turn around at P (pass), 1.6 km, 50 min out, 40 min back.

    """
  with_tool(() => {
    expect make_card_from(recording, "--half-day 1h40m") == CommandResult { stdout: expected }
    expect saved_texts("times")[0] == "50 min out, 40 min back"
    expect make_card_from(recording, "--half-day 1h45m").stdout.ends_with("whole round trip.\n")
    expect saved_texts("times")[0] == "1 h 45"
  })
}

test "of landmarks that are tied, the turnaround names the first" with scenarios {
  recording = gpx_through([(0, 0, 2000), (3105, 0, 2310), (2661, 20, 2266), (0, 20, 2000)])
  position = "{latitude(2175.0)},{longitude(5.0)}"
  expected = """
    Hike
      3.1 km, from 2000 m to 2310 m, with 310 m of ascent and 0 m of descent
      climb    +310 m  0.0 km to 3.1 km
      მჟავე წყარო (spring) at 2.2 km: 50 min out, 35 min back
      Log bridge (bridge) at 2.2 km: 50 min out, 35 min back
      End at 3.1 km: 1 h 10 out, 50 min back
      Half day (1 h 30): turn around at მჟავე წყარო (spring), 2.2 km, 50 min out, 35 min back.

    """
  rows = "spring,მჟავე წყარო,{position}\nbridge,Log bridge,{position}"
  with_tool(() => {
    write_file("l.csv", "kind,name,lat,lon\n{rows}")
    expect make_card_from(recording, "--landmarks l.csv --half-day 1h30m")
      == CommandResult { stdout: expected, stderr: way_out_warning }
  })
}

test "the way to a landmark is measured along the route" with scenarios {
  // The route doubles back, so the spring is 300 m from the mark as the crow flies.
  corners = [(0, 0, 2000), (2200, 0, 2220), (2200, 300, 2250), (405, 300, 2430)]
  recording = gpx_through(corners, waypoint("Birch spring", "spring", 1420, 0))
  expected = """
    Hike
      4.3 km, from 2000 m to 2430 m, with 430 m of ascent and 0 m of descent
      climb    +430 m  0.0 km to 4.3 km
      Birch spring (spring) at 1.4 km: 35 min out, 25 min back
      End at 4.3 km: 1 h 35 out, 1 h 05 back
      Half day (2 h): turn around at 3.2 km, 1 h 10 out, 50 min back.

    """
  with_tool(() => {
    expect make_card_from(recording, "--half-day 2h") == CommandResult { stdout: expected }
  })
}

test "a long name is cut short in the heading, and printed in full" with scenarios {
  name = "The old stone slab below the shepherds' summer huts, by the second ford"
  rest = "(bridge), 3.0 km, 1 h 05 out, 45 min back."
  with_tool(() => {
    expect make_card_from(long_climb(waypoint(name, "bridge", 2980, 0)), "--half-day 2h").stdout
      .ends_with("  Half day (2 h): turn around at {name} {rest}\n")
    expect saved_texts("advice")
      == ["Half day (2 h): turn around at The old stone slab below the shephe… {rest}"]
  })
}

test "the advice doesn't name a spring from a bend below it" with scenarios {
  corners = [(0, 0, 2000), (2600, 0, 2260), (2640, 500, 2310), (2680, 0, 2360), (4000, 0, 2500)]
  recording = gpx_through(corners, waypoint("Upper spring", "spring", 2680, 0))
  expected = """
    Hike
      4.9 km, from 2000 m to 2500 m, with 500 m of ascent and 0 m of descent
      climb    +500 m  0.0 km to 4.9 km
      Upper spring (spring) at 2.6 km: 1 h out, 40 min back
      Upper spring (spring) at 3.6 km: 1 h 20 out, 55 min back
      End at 4.9 km: 1 h 50 out, 1 h 15 back
      Half day (1 h 45): turn around at 2.8 km, 1 h out, 45 min back.

    """
  with_tool(() => {
    expect make_card_from(recording, "--half-day 1h45m") == CommandResult { stdout: expected }
  })
}

test "the advice names a bridge between two banks, and no spring on the far one" with scenarios {
  recording = gpx_through(
    [(0, 0, 2000), (9000, 0, 2000), (9000, 80, 2000), (7500, 80, 2000), (7500, 1000, 2000)],
    waypoint("Far spring", "spring", 7900, 80) + waypoint("Old bridge", "bridge", 7700, 45),
  )
  expected = """
    Hike
      11.5 km, from 2000 m to 2000 m, with 0 m of ascent and 0 m of descent
      level       0 m  0.0 km to 11.5 km
      Old bridge (bridge) at 7.7 km: 2 h out, 2 h back
      Far spring (spring) at 7.9 km: 2 h out, 2 h back
      Far spring (spring) at 10.2 km: 2 h 35 out, 2 h 35 back
      Old bridge (bridge) at 10.4 km: 2 h 40 out, 2 h 40 back
      End at 11.5 km: 2 h 55 out, 2 h 55 back
      Half day (4 h): turn around at Old bridge (bridge), 7.7 km, 2 h out, 2 h back.

    """
  with_tool(() => {
    expect make_card_from(recording) == CommandResult { stdout: expected }
  })
}

// The first 60 m of a walk, with a wait at the gate.
fn past_the_gate() -> Walk {
  Walk((0, 0, 2000)).through([(20, 0, 2000), (40, 0, 2000)]).standing().through([(60, 0, 2001)])
}

test "a wait near the start leaves a walk there and back" with scenarios {
  walk = past_the_gate().through([(5024, 0, 2300), (-90, 0, 2000)])
  expected = """
    Hike
      5.0 km, from 2000 m to 2300 m, with 300 m of ascent and 0 m of descent
      climb    +300 m  0.0 km to 5.0 km
      End at 5.0 km: 1 h 35 out, 1 h 10 back
      Half day (4 h): there's time for the whole way and back.

    """
  with_tool(() => {
    expect make_card_of(walk.points) == CommandResult { stdout: expected, stderr: way_out_warning }
  })
}

test "a wait near the start leaves a loop a loop" with scenarios {
  corners = [(3000, 0, 2200), (3000, 2000, 2070), (-500, 2000, 2000), (-90, 0, 2000)]
  walk = past_the_gate().through(corners)
  expected = """
    Hike
      10.5 km, from 2000 m to 2000 m, with 199 m of ascent and 199 m of descent
      climb    +199 m  0.0 km to 3.0 km
      descent  -199 m  3.0 km to 10.5 km
      Round trip: 2 h 45, or 2 h 50 in reverse
      Quicker to walk on from 5.1 km
      Half day (4 h): there's time for the whole round trip.

    """
  with_tool(() => {
    expect make_card_of(walk.points) == CommandResult { stdout: expected }
  })
}

test "standing at the foot of a viewpoint doesn't hide it" with scenarios {
  up = [(900, 0, 2000), (960, 0, 2000), (980, 0, 2011), (1002, 0, 2022)]
  walk = Walk((0, 0, 2000)).through(up + [up[2], up[1]]).standing().through([up[0], (0, 0, 2000)])
  expected = Summary { km: "1.0", to: 2018, way: :one_way("20 min", "20 min") }
  with_tool(() => {
    expect make_card_of(walk.points) == expected.printed(way_out_warning)
  })
}

test "standing above a short climb at the start doesn't hide it" with scenarios {
  walk = Walk((0, 0, 2000))
    .through([(20, 0, 2010), (40, 0, 2020)])
    .standing()
    .through([(60, 0, 2020), (1004, 0, 2020)])
  expected = Summary { km: "1.0", from: 2004, to: 2020, way: :one_way("20 min", "20 min") }
  with_tool(() => { expect make_card_of(walk.points) == expected.printed() })
}

test "lunch below a summit takes nothing off it" with scenarios {
  walk = Walk((0, 0, 2000), 20)
    .through([(1000, 0, 2400), (950, 0, 2380)])
    .standing()
    .through([(0, 0, 2000)])
  with_tool(() => {
    expect make_card_of(walk.points).stdout.contains("from 2000 m to 2400 m")
  })
}

test "a way out that curls back to its top ends there" with scenarios {
  // The way home passes the farthest place 2 m further out, or 2 m nearer.
  home = [(each(3002, 3000, 2998), 0, 2300), (0, 0, 2000)]
  walk = Walk((0, 0, 2000)).through([(3000, 0, 2300), (2940, 70, 2328)]).through(home)
  expected = """
    Hike
      3.1 km, from 2000 m to 2328 m, with 328 m of ascent and 0 m of descent
      climb    +328 m  0.0 km to 3.1 km
      End at 3.1 km: 1 h 10 out, 50 min back
      Half day (4 h): there's time for the whole way and back.

    """
  with_tool(() => {
    expect make_card_of(walk.points) == CommandResult { stdout: expected, stderr: way_out_warning }
  })
}

test "six laps of a church add nothing to a hike" with scenarios {
  lap = [(1000, 30, 2000), (1030, 30, 2000), (1030, 0, 2000), (1000, 0, 2000)]
  walk = Walk((0, 0, 2000))
    .through([(1000, 0, 2000)])
    .through(List.filled_by(24, at => lap[at % 4]))
    .through([(7470, 0, 2000)])
  with_tool(() => {
    expect make_card_of(walk.points) == level("7.5", "1 h 55").printed()
  })
}
