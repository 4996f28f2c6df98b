import random
import ./walks { Corner, Drift, Walk, draw_drifts, fix_at, route_of }

// The receiver stands still, and records a fix every `interval` seconds.
fn walk_with_stop(rest_at: Int, ground: Ground, seconds: Int, interval: Int) -> List<Fix> {
  var fixes = List<Fix>()
  for meter in 0..rest_at by 5 { fixes.push(ground.fix(meter, rest_at, meter)) }
  for second in 0..seconds by interval {
    fixes.push(ground.fix(rest_at, rest_at, rest_at + second))
  }

  for meter in rest_at..=1000 by 5 { fixes.push(ground.fix(meter, rest_at, seconds + meter)) }
  fixes
}

test "a stop adds nothing, and takes next to nothing off a summit or an end" {
  (ground, rest_at, seconds) = (each(Ground.all), each(0, 500, 1000), each(330, 1800))
  walked = true_outline(rest_at, ground)
  rested = outline(walk_with_stop(rest_at, ground, seconds, each(1, 30, seconds)))
  expect rested.trends == walked.trends
  expect 0 <= walked.length - rested.length <= 20
  expect 0 <= walked.ascent - rested.ascent <= 3
  expect 0 <= walked.descent - rested.descent <= 3
}

test "one bad height never sets a rest's, even if the recording is paused on it" {
  (rest_at, interval) = (each(0, 500, 1000), each(30, 1800))
  var fixes = walk_with_stop(rest_at, :flat, 1800, interval)
  fixes[rest_at / 5 + each(0, 1)].height += each(-4000, 4000)
  expect outline(fixes).trends == [:level]
}

test "a height that drifts for as long as a rest lasts makes no climb" {
  var fixes = walk_with_stop(500, :flat, 1800, 30)
  (east, meters) = (each(0.0, 12.0), each(1970, 2030))
  for at in 102..158 {
    fixes[at] = fix_at(500.0, if at % 9 == 0 { east } else { 0.0 }, meters, at * 30 - 2500)
  }

  expect outline(fixes).trends == [:level]
}

test "a rest on top of a knoll doesn't hide it" {
  // Out to a knoll 20 m high, half an hour there, and back.
  fixes = List.filled_by(202, at => {
    (meter, pause) = if at <= 100 { (at * 5, 0) } else { (at * 5 - 5, 1800) }
    away = (meter - 500).abs()
    fix_at(F64(-away), 0.0, 2000 + max(20 - away * 3 / 10, 0), meter + pause)
  })

  expect outline(fixes).trends == [:climb, :descent]
}

// A route for each way that a short slope can lead to a top, a bottom or an end. Each comes with
// the index of that corner.
fn routes_with_slope(run: Int, rise: Int) -> List<(List<Corner>, Size)> {
  start = (0, 0, 2000)
  foot = (200, 0, 2000)
  end = (500, 0, 2000)
  ahead = (200 + run, 0, 2000 + rise)
  aside = (200, run, 2000 + rise)
  below = (200 - 4 * run, 0, 2000 - 4 * rise)
  [
    ([start, foot, ahead, foot, start], 2),
    ([start, foot, aside, foot, start], 2),
    ([start, foot, aside, foot, end], 2),
    ([start, foot, ahead, (200 + 2 * run, 0, 2000), end], 2),
    ([below, foot, ahead, foot, below], 2),
    ([start, foot, ahead], 2),
    ([ahead, foot, start], 0),
  ]
}

// The heights of both ends, the top and the bottom.
fn key_heights(walk: Walk) -> List<Height> {
  route = route_of(clean(walk.fixes()))
  [route.heights[0], route.heights[route.last()], route.highest(), route.lowest()]
}

// The receiver stays put, scatters within 5 m, or flips from 5 m on one side to 5 m on the other.
fn draw_stop(edit rng: random.Rng, count: Int) -> List<Drift> {
  if rng.below(4) == 0 {
    return List.filled_by(count, at => (0.0, [5.0, -5.0][at % 2], 0.0))
  }

  radius = [0.0, 2.0, 5.0][rng.below(3)]
  draw_drifts(edit rng, count, radius, 1.0)
}

test "a rest within 5 m of one spot moves no end, top or bottom by over 5 m" (seed: u64) {
  var rng = random.new(seed)

  // The slope is 20 to 60 m long, and up to 40% either way.
  quarter = 5 + rng.below(11)
  rise = 4 * (1 + rng.below(quarter * 2 / 5)) * [-1, 1][rng.below(2)]
  (spacing, interval) = ([1, 2, 5, 10, 20, 100][rng.below(6)], [2, 10, 60][rng.below(3)])
  for (corners, top) in routes_with_slope(4 * quarter, rise) {
    // The rest is at a quarter of the leg to that corner, or of the one from it.
    (leg, share) = ((top + rng.below(2)).clamp(1, corners.size - 1), rng.below(5))
    (from, to) = (corners[leg - 1], corners[leg])
    spot = (
      from.0 + (to.0 - from.0) * share / 4,
      from.1 + (to.1 - from.1) * share / 4,
      from.2 + (to.2 - from.2) * share / 4,
    )

    arrived = Walk(corners[0], spacing).through(corners[1..leg] + [spot])
    count = (240 + rng.below(1000)) / interval
    drifts = draw_stop(edit rng, count)
    without = key_heights(arrived.through(corners[leg..]))
    for at, height in key_heights(arrived.resting(drifts, interval).through(corners[leg..])) {
      expect (height - without[at]).abs() <= 500
    }
  }
}

test "stops at a viewpoint's foot both ways, and on its top, don't hide it" {
  foot = (200, 0, 2000)
  top = (240, 0, 2020)
  arrived = Walk((0, 0, 2000), each(1, 5, 20)).through([foot])
  without = key_heights(arrived.through([top, foot, (0, 0, 2000)]))
  rested = arrived.standing().through([top]).standing().through([foot]).standing()
  for at, height in key_heights(rested.through([(0, 0, 2000)])) {
    expect (height - without[at]).abs() <= 500
  }
}

test "a stop among switchbacks leaves their top" {
  // Legs of 40 m, 12 m apart, that climb at 15%.
  corners = List.filled_by(9, at => (at * 12, at % 2 * 40, 2000 + at * 6))
  bend = each(4..9)
  walk = Walk((-200, 0, 2000), each(1, 5, 20)).through(corners[..bend])
  expect (key_heights(walk.standing().through(corners[bend..]))[1] - 204_800).abs() <= 100
}

test "a stop that flips from side to side leaves the slope beside it" {
  foot = (200, 0, 2000)
  bottom = (200, 56, 1980)
  end = (500, 0, 2000)

  // The first is split between two spots, and the second has a spot that takes in the bottom.
  walks: List<(Int, List<Corner>, Int, List<Corner>)> = [
    (10, [foot, bottom, (200, 14, 1995)], 4, [foot, end]),
    (2, [foot, (200, 42, 1985)], 20, [bottom, foot, end]),
  ]
  for (spacing, before, count, after) in walks {
    arrived = Walk((0, 0, 2000), spacing).through(before)
    drifts = List.filled_by(count, at => (0.0, [5.0, -5.0][at % 2], 0.0))
    without = key_heights(arrived.through(after))
    expect (key_heights(arrived.resting(drifts, 60).through(after))[3] - without[3]).abs() <= 100
  }
}

test "wandering around a stop is removed, even if no fix is nearer to it than the last" {
  walk = Walk((-200, 0, 2000), 40)
    .through([(0, 0, 2000)])
    .resting(List.filled(6, (0.0, 0.0, 0.0)), 40)
    .resting([(0.0, 11.0, 0.0), (-11.0, 11.0, 0.0), (-12.0, -12.0, 0.0)], 40)
    .through([(200, 0, 2000)])
  expect length(clean(walk.fixes())).round() == 400.0
}

// A flat kilometer, with a rest halfway. The host sits for 3 to 10 minutes, and then wanders within
// 20 m for 2 to 5 more, while the heights are up to 5 m out.
fn sit_and_wander(seed: u64) -> List<Fix> {
  var rng = random.new(seed)
  interval = [5, 10, 30, 60][rng.below(4)]
  (sits, wanders) = (180 + rng.below(421), 120 + rng.below(181))
  Walk((0, 0, 2000), [2, 10, 30][rng.below(3)])
    .through([(500, 0, 2000)])
    .resting(draw_drifts(edit rng, sits.ceil_div(interval), 2.0, 1.0), interval)
    .resting(draw_drifts(edit rng, wanders.ceil_div(interval), 20.0, 5.0), interval)
    .through([(1000, 0, 2000)])
    .fixes()
}

// These are today's results. They're the price of keeping a small top beside a stop, and README.md
// quotes them.
test "27 of 300 rests that sit and then wander add length, and none adds a climb" {
  rested = List.filled_by(300, seed => outline(sit_and_wander(u64(seed))))
  expect rested.all(walk => walk.trends == [:level] and (walk.ascent, walk.descent) == (0, 0))

  // The others are right to the meter.
  added = rested.map(walk => walk.length - 1000).filter(meters => meters.abs() > 1)
  expect added.size == 27
  expect added.min() == 33 and added.max() == 160 and added.sum() == 1981
}
