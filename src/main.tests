// These tests run the real main on a simulated machine, to try its options, files and failures.
// Those in scenes/ use the same helpers, and have a file for each subject.
import server/scenarios { CommandResult, check_all_or_nothing, read_file, run_command, write_file }
import ./drawn { find, ridge_points }
import ./printed { Summary, break_warning, refusal }
import ./walks { Point, Walk, gpx_north, gpx_of, gpx_through, latitude, longitude }

// 8 km: up 400 m, a bump of 6 m, up 200 m more, and then down 300 m. Filtering takes 3 m off the
// top.
pub fn ridge(waypoints: Str = "") -> Text {
  gpx_north([2000, 2200, 2400, 2394, 2400, 2600, 2500, 2400, 2300], 1000, waypoints)
}

pub fn with_tool(scene: fn()) {
  scenarios.run(main, autostart: false, files: [("walks/ridge.gpx", ridge())], scene)
}

pub fn make_cards(arguments: Str) -> CommandResult { run_command("--out cards {arguments}") }

pub fn make_card_from(recording: Str, options: Str = "") -> CommandResult {
  write_file("a.gpx", recording)
  make_cards("a.gpx {options}")
}

pub fn make_card_of(points: [Point], options: Str = "") -> CommandResult {
  make_card_from(gpx_of(points), options)
}

// The texts of this class on the card that was saved last.
pub fn saved_texts(class: Str) -> List<Text> {
  svg = read_file("cards/a.svg") else panic("it was saved")
  find(svg, class).map(element => "{element.text.trim()}")
}

test "a hike's summary has its totals, sections and times" with scenarios {
  expected = """
    ridge
      8.0 km, from 2000 m to 2300 m, with 597 m of ascent and 297 m of descent
      climb    +597 m  0.0 km to 5.0 km
      descent  -297 m  5.0 km to 8.0 km
      End at 8.0 km: 2 h 50 out, 2 h 40 back
      Half day (4 h): turn around at 5.6 km, 2 h 10 out, 1 h 50 back.

    """
  with_tool(() => {
    expect make_cards("walks/ridge.gpx")
      == CommandResult { stdout: expected, stderr: break_warning(8, "1.0", "walks/ridge.gpx") }
  })
}

test "a saved card's heading says what the summary does" with scenarios {
  with_tool(() => {
    expect make_cards("walks/ridge.gpx").exit_code == 0
    svg = read_file("cards/ridge.svg") else panic("it was saved")
    expect find(svg, "facts")[0].text
      == "8.0 km · 597 m up, 297 m down · from 2000 m to 2300 m · 2 h 50 out, 2 h 40 back"
    expect find(svg, "advice")[0].text
      == "Half day (4 h): turn around at 5.6 km, 2 h 10 out, 1 h 50 back."
  })
}

test "the threshold and the half day can be changed" with scenarios {
  with_tool(() => {
    printed = make_cards("walks/ridge.gpx --noise 4 --half-day 6h").stdout
    expect printed.count("climb") == 2
    expect printed.contains("Half day (6 h): there's time for the whole way and back.")
    expect make_cards("walks/ridge.gpx --half-day 5m").stdout.contains("no time to set out")
    expect make_cards("walks/ridge.gpx --noise 0").exit_code == 2
    expect make_cards("walks/ridge.gpx --half-day 0s").exit_code == 2
  })
}

test "a dip that's below the threshold that was asked for is part of the climb" with scenarios {
  recording = gpx_through([(0, 0, 2000), (1000, 0, 2100), (1400, 0, 2080), (2710, 0, 2200)])
  expected = Summary { km: "2.7", to: 2200, way: :one_way("55 min", "45 min") }
  with_tool(() => {
    expect make_card_from(recording, "--noise 25") == expected.printed()
  })
}

test "a file that isn't a hike is refused" with scenarios {
  with_tool(() => {
    expect make_cards("x.gpx") == refusal("x.gpx: no such file or folder")
    write_file("x.gpx", "lat,lon\n")
    expect make_cards("x.gpx") == refusal("x.gpx: expected GPX track points with heights")
    write_file("x.gpx", "<gpx>\n<trk>")
    expect make_cards("x.gpx") == refusal("x.gpx: line 2: the file is cut short")
    write_file("x.gpx", gpx_north([2000, 2001, 2000], 1))
    expect make_cards("x.gpx") == refusal("x.gpx: the track never leaves its start")
  })
}

test "points with no height are reported" with scenarios {
  with_tool(() => {
    write_file("x.gpx", ridge().replace("<ele>2500</ele>", ""))
    outcome = make_cards("x.gpx")
    expect outcome.exit_code == 0
    expect outcome.stderr
      == "hike-cards: x.gpx: left out 1 point with no height\n" + break_warning(7, "2.0", "x.gpx")
  })
}

test "a point with no height adds no length, on a hike with no time to set out" with scenarios {
  walk = Walk((0, 0, 50), 400).through([(1910, 0, -141)]).points
  recording = gpx_of(walk[..2] + [Point(500, 300, 0)] + walk[2..], has_times: false)
  expected = Summary {
    km: "1.9",
    from: 50,
    to: -141,
    way: :one_way("30 min", "45 min"),
    advice: "Half day (9 min): there's no time to set out.",
  }

  with_tool(() => {
    expect make_card_from(recording.replace("<ele>0</ele>", ""), "--half-day 9m")
      == expected.printed("hike-cards: a.gpx: left out 1 point with no height\n")
  })
}

test "two hikes are printed in order, and share a list and an exaggeration" with scenarios {
  to_mill = Walk((0, 0, 2000), 400).through([(0, 1510, 1849)])
  rows = [
    ("spring,Yard spring", 0.0, 0.0),
    ("bridge,Mill bridge", 10.0, 910.0),
    ("pass,Far pass", 5000.0, 5000.0),
  ].map(((landmark, north, east)) => "{landmark},{latitude(north)},{longitude(east)}")
  yard = "Yard spring (spring) at 0.0 km: 0 min out, 0 min back"
  up = Summary { km: "1.8", to: 2181, landmarks: [yard], way: :one_way("40 min", "30 min") }
  down = Summary {
    title: "mill",
    km: "1.5",
    to: 1849,
    landmarks: [yard, "Mill bridge (bridge) at 0.9 km: 15 min out, 20 min back"],
    way: :one_way("25 min", "35 min"),
  }

  with_tool(() => {
    write_file("a.gpx", gpx_through([(0, 0, 2000), (1810, 0, 2181)]))
    write_file("mill.gpx", gpx_of(to_mill.points, has_title: false, has_times: false))
    write_file("l.csv", "kind,name,lat,lon\n{rows.join("\n")}\n")
    expect make_cards("a.gpx mill.gpx --landmarks l.csv --exaggeration 5") == CommandResult {
      stdout: "{up.text()}\n{down.text()}",
      stderr: "hike-cards: l.csv: left out, as not on the way: 'Far pass'\n",
    }

    for name in ["a", "mill"] {
      expect read_file("cards/{name}.svg") is some(svg) and svg.contains("exaggeration ×5.")
    }
  })
}

test "each hike gets a card, unless any input is bad" with scenarios {
  with_tool(() => {
    write_file("ტბა.GPX", gpx_north([2000, 2100], 900))
    expect make_cards("walks/ridge.gpx missing.gpx").exit_code == 1
    expect read_file("cards/ridge.svg") is none

    expect make_cards("walks/ridge.gpx ტბა.GPX --exaggeration 5").exit_code == 0
    for name in ["ridge", "ტბა"] {
      expect read_file("cards/{name}.svg") is some(svg) and svg.contains("exaggeration ×5.")
    }
  })
}

test "the saved cards draw every slope at the exaggeration that they name" with scenarios {
  (option, exaggeration) = each(("", 3), ("--exaggeration 7", 7))

  // The width limits the first hike's scale, and the height limits the second's.
  hikes = [("long", 2000, [2, -1, 3]), ("steep", 400, [40, 25, -30])]
  with_tool(() => {
    for (name, leg, percents) in hikes {
      meters = List.filled_by(4, at => 2000 + percents[..at].sum() * leg / 100)
      write_file("{name}.gpx", gpx_north(meters, leg))
    }

    expect make_cards("long.gpx steep.gpx {option}").exit_code == 0
    for (name, _, percents) in hikes {
      svg = read_file("cards/{name}.svg") else panic("it was saved")
      expect find(svg, "note")[0].text.ends_with("Vertical exaggeration ×{exaggeration}.")

      // Each leg is a third of the ridge, and only its middle is clear of the smoothing.
      points = ridge_points(svg)
      for at, percent in percents {
        (from, to) =
          (points[(4 * at + 1) * points.size / 12], points[(4 * at + 3) * points.size / 12])
        slope = (from.1 - to.1) / (to.0 - from.0)
        expect (slope * 100.0 / F64(percent * exaggeration) - 1.0).abs() < 0.005
      }
    }
  })
}

test "one card never replaces another" with scenarios {
  with_tool(() => {
    write_file("Ridge.gpx", ridge())
    expect make_cards("walks/ridge.gpx Ridge.gpx")
      == refusal("Ridge.gpx: another hike's card is also called Ridge.svg")
    expect read_file("cards/ridge.svg") is none and read_file("cards/Ridge.svg") is none
  })
}

test "a card that can't be saved is reported" with scenarios {
  with_tool(() => {
    write_file("cards", "not a folder")
    expect make_cards("walks/ridge.gpx").exit_code == 3
  })
}

test "whatever fails, a card is the old one or the new one" with scenarios {
  with_tool(() => {
    write_file("short.gpx", gpx_north([2000, 2010], 100))
    expect make_cards("short.gpx --exaggeration 1").exit_code == 0
    check_all_or_nothing("--out cards short.gpx")
  })
}
