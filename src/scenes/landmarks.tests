// Runs the command with waypoints and lists of landmarks.
import server/scenarios { read_file, write_file }
import ../main { make_cards, ridge, with_tool }
import ../printed { Summary, break_warning, level, refusal }
import ../walks { gpx_north, gpx_of, latitude, points_north }

test "landmarks from the recording and the list get times both ways" with scenarios {
  with_tool(() => {
    write_file(
      "x.gpx",
      ridge(
        "<wpt lat='{latitude(5000.0)}' lon='44.6'><name>Goat Pass</name></wpt>"
          + "<wpt lat='42' lon='44'><name>Far bridge</name></wpt>"
          + "<wpt lat='42' lon='44'><name>Lunch</name></wpt>"
      ),
    )
    write_file("l.csv", "kind,name,lat,lon\nspring,,{latitude(1500.0)},44.6\npass,Typo,44.6,42.6")
    outcome = make_cards("x.gpx --landmarks l.csv")
    expect outcome.stdout.contains("""
        Spring (spring) at 1.5 km: 50 min out, 35 min back
        Goat Pass (pass) at 5.0 km: 2 h 05 out, 1 h 35 back
      """)
    expect outcome.stderr.lines() == [
      break_warning(8, "1.0", "x.gpx").trim_end(),
      "hike-cards: x.gpx: left out, as not a spring, bridge or pass: 'Lunch'",
      "hike-cards: x.gpx: left out, as not on the way: 'Far bridge'",
      "hike-cards: l.csv: left out, as not on the way: 'Typo'",
    ]

    write_file("l.csv", "kind,name,lat,lon\nlake,,1,1")
    expect make_cards("walks/ridge.gpx --landmarks l.csv")
      == refusal("l.csv: line 2: expected spring, bridge or pass")
  })
}

test "a listed landmark only has to be on one of the hikes" with scenarios {
  with_tool(() => {
    write_file("short.gpx", gpx_north([2000, 2100], 900))
    write_file("l.csv", "kind,name,lat,lon\npass,Goat Pass,{latitude(5000.0)},44.6")
    expect make_cards("short.gpx walks/ridge.gpx --landmarks l.csv").stderr
      == break_warning(1, "0.9", "short.gpx") + break_warning(8, "1.0", "walks/ridge.gpx")
    expect read_file("cards/ridge.svg")?.contains("Goat Pass") == true
    expect read_file("cards/short.svg")?.contains("Goat Pass") == false
  })
}

// 1.2 km on the level, with these waypoints.
fn level_walk(waypoints: Str = "") -> Text {
  gpx_of(points_north(List.filled(13, 2000), 100), waypoints, has_times: false)
}

test "a plural gives a waypoint its kind, unless it has one" with scenarios {
  waypoints = [
    (300.0, "<name>A</name><type>Mineral Springs</type>"),
    (600.0, "<name>B</name><type>Path passes the bridge</type>"),
    (900.0, "<name>C</name><type>springs</type><sym>pass</sym>"),
  ].map(((north, inside)) => "<wpt lat='{latitude(north)}' lon='44.6'>{inside}</wpt>")
  expected = Summary {
    ..level("1.2", "20 min"),
    landmarks: [
      "A (spring) at 0.3 km: 5 min out, 5 min back",
      "B (bridge) at 0.6 km: 10 min out, 10 min back",
      "C (pass) at 0.9 km: 15 min out, 15 min back",
    ],
  }

  with_tool(() => {
    write_file("a.gpx", level_walk(waypoints.join("")))
    expect make_cards("a.gpx") == expected.printed()
  })
}

test "a list may have decimal commas, empty rows and plurals" with scenarios {
  rows = "springs;A;42,6026980;44,6\n;;;\nხიდები;B;42,6080939;44,6\n ; ; ; \n"
  expected = Summary {
    ..level("1.2", "20 min"),
    landmarks: [
      "A (spring) at 0.3 km: 5 min out, 5 min back",
      "B (bridge) at 0.9 km: 15 min out, 15 min back",
    ],
  }

  with_tool(() => {
    write_file("a.gpx", level_walk())
    write_file("l.csv", "kind;name;lat;lon\n{rows}")
    expect make_cards("a.gpx --landmarks l.csv") == expected.printed()
  })
}

test "a number with two commas is refused, on a line that counts empty rows" with scenarios {
  rows = [",,,", `spring,A,"42,6026980","44,6"`, `bridge,B,"42,608,1","44,6"`]
  with_tool(() => {
    write_file("a.gpx", level_walk())
    write_file("l.csv", "kind,name,lat,lon\n{rows.join("\n")}\n")
    expect make_cards("a.gpx --landmarks l.csv")
      == refusal("l.csv: line 4: expected a lat from -90 to 90 and a lon from -180 to 180")
  })
}
