// Runs the command on recordings with breaks.
import random
import server/scenarios
import ../main { make_card_from, make_card_of, with_tool }
import ../printed { break_warning, level, stray_warning }
import ../walks { Point, gpx_of }

test "a walk with the phone off over a ridge gets a warning" with scenarios {
  points = List.filled_by(20, at => {
    (meters_lost, seconds_lost) = if at < 10 { (0, 0) } else { (1900, 4900) }
    Point(at * 100 + meters_lost, 0, 2000, at * 100 + seconds_lost)
  })

  with_tool(() => {
    expect make_card_of(points) == level("3.8", "1 h").printed(break_warning(1, "2.0"))
  })
}

test "a break needs no times, and may lie between segments or tracks" with scenarios {
  points = [0, 100, 200, 300, 810, 910, 1010, 1110].map(north => Point(north, 0, 2000))
  recording = gpx_of(points, has_times: false)
  lines = recording.lines()
  seam = each("", "</trkseg><trkseg>", "</trkseg></trk><trk><trkseg>")
  with_tool(() => {
    expect make_card_from(lines[..5].join("") + seam + lines[5..].join(""))
      == level("1.1", "20 min").printed(break_warning(1, "0.5"))
  })
}

test "one warning counts a file's breaks, and gives the longest" (seed: u64) with scenarios {
  var rng = random.new(seed), points: List<Point> = [Point(0, 0, 2000, 0)], north = 0

  // Each is an odd number of meters, so it's never a tie with the limit or in the rounding.
  moves = List.filled_by(1 + rng.below(8), _ => [499, 501, 101 + 2 * rng.below(1500)][rng.below(3)])
  for move in moves {
    north += move
    points.push(Point(north, 0, 2000 + rng.below(50), north))
  }

  long = moves.filter(move => move > 500)
  warning = long.max().map(most => break_warning(long.size, (F64(most) / 1000.0).to_fixed(1)))
  with_tool(() => {
    outcome = make_card_of(points)
    expect (outcome.exit_code, outcome.stderr) == (0, warning else "")
  })
}

test "a break is judged once the strays are left out" with scenarios {
  // The moves to the stray and back are leaps, and the one that's left in their place isn't.
  points = [(0, 0, 0), (255, 2000, 60), (510, 0, 120)].map(((north, east, second)) => {
    Point(north, east, 2000, second)
  })

  with_tool(() => {
    expect make_card_of(points).stderr == stray_warning(1) + break_warning(1, "0.5")
  })
}

test "a break is judged before the rests are removed" with scenarios {
  // The rest becomes one point at 0 m, which is 20 m from where the walk sets out.
  (sets_out, arrives, warning) = each((20, 510, ""), (-20, 490, break_warning(1, "0.5")))
  points = [(0, 0), (0, 1800), (sets_out, 1820), (arrives, 2400)].map(((north, second)) => {
    Point(north, 0, 2000, second)
  })

  with_tool(() => { expect make_card_of(points).stderr == warning })
}
