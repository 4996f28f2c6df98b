import random
import ./profile { Profile }
import ./sections { Trend }
import ./walks { Corner, Drift, Walk, draw_drifts, fix_at, place, walk_north }

// The slope on each side of a rest, in percent, and whether the walk turns back there.
table Ground    | before: Int | after: Int | turns_back: Bool {
  flat          | 0           | 0          | false
  gentle_climb  | 10          | 10         | false
  steep_climb   | 40          | 40         | false
  steep_descent | -40         | -40        | false
  shoulder      | 30          | 0          | false
  summit        | 30          | -30        | false
  dead_end_peak | 30          | -30        | true
  gorge         | -30         | 30         | false
}

// A kilometer at 1 m/s, with a rest at a height of 2000 m. While it lasts, the position drifts up
// to 20 m in each direction, and the height by up to 15 m.
fn walk_with_rest(
  seed: u64,
  rest_at: Int,
  ground: Ground = :flat,
  seconds: Int = 1800,
) -> List<Fix> {
  var rng = random.new(seed), fixes = List<Fix>(), north = 0.0, east = 0.0
  for meter in 0..rest_at by 5 { fixes.push(ground.fix(meter, rest_at, meter)) }
  for second in 0..seconds by 5 {
    north = (north + rng.float() * 12.0 - 6.0).clamp(-20.0, 20.0)
    east = (east + rng.float() * 12.0 - 6.0).clamp(-20.0, 20.0)
    fixes.push(fix_at(F64(rest_at) + north, east, 1985 + rng.below(31), rest_at + second))
  }

  for meter in rest_at..=1000 by 5 { fixes.push(ground.fix(meter, rest_at, seconds + meter)) }
  fixes
}

fn Ground.fix(self, meter: Int, rest_at: Int, second: Int) -> Fix {
  past = meter - rest_at
  north = if @turns_back { rest_at - past.abs() } else { meter }
  percent = if past < 0 { @before } else { @after }
  Fix { ..fix_at(F64(north), 0.0, 0, second), height: Height(200_000 + past * percent) }
}

// What a card would say of a recording, in meters.
data Outline { length: Int, ascent: Int, descent: Int, trends: List<Trend> }

fn outline(fixes: [Fix]) -> Outline {
  route = Profile.of(clean(fixes)) else panic("the walk goes somewhere")
  parts = sections.split(route.heights, 10)
  totals = sections.totals(route.heights, parts)
  Outline {
    length: route.length() / 100,
    ascent: totals.ascent,
    descent: totals.descent,
    trends: parts.map(part => part.trend),
  }
}

// The walk with no rest. Its fixes are too far apart to be thinned, so one is on the very summit.
fn true_outline(rest_at: Int, ground: Ground) -> Outline {
  outline(List.filled_by(51, at => ground.fix(at * 20, rest_at, at * 20)))
}

fn without_times(fixes: [Fix]) -> List<Fix> { fixes.map(fix => Fix { ..fix, time: none }) }

test "wandering in a rest adds next to no length, with or without times" {
  for seed in 0..40 {
    for rest_at in [0, 500, 1000] {
      timed = walk_with_rest(u64(seed), rest_at)
      expect length(timed) > 2000.0
      expect 950.0 < length(clean(timed)) < 1080.0
      expect 950.0 < length(clean(timed.map(fix => Fix { ..fix, time: none }))) < 1080.0
    }
  }
}

test "a long rest with little wandering is found by its times" {
  stay = [
    fix_at(100.0, 0.0, 2000, 100),
    fix_at(100.0, 12.0, 2020, 400),
    fix_at(100.0, -12.0, 1980, 700),
  ]
  cleaned = clean([fix_at(0.0, 0.0, 2000, 0)] + stay + [fix_at(200.0, 0.0, 2000, 800)])
  expect cleaned.map(fix => fix.height) == [200_000, 200_000, 200_000]
  expect length(cleaned).round() == 200.0
}

test "a rest is found if the receiver wanders at first, and then settles" {
  var fixes = walk_north(List.filled(15, 2000), 35)
  drift: List<(F64, Int)> = [(20.0, 2015), (-5.0, 2025), (20.0, 2025), (-5.0, 2020), (15.0, 2010)]
  for at, (east, meters) in drift + List.filled(40, (0.0, 2000)) {
    fixes.push(fix_at(490.0, east, meters, 520 + at * 30))
  }

  for north in 525..=980 by 35 { fixes.push(fix_at(F64(north), 0.0, 2000, 1350 + north)) }
  rested = outline(fixes)
  expect rested.trends == [:level] and rested.length <= 985
}

test "five minutes in one place are removed, whenever the receiver wanders" (seed: u64) {
  var rng = random.new(seed), north = 0.0, east = 0.0
  (interval, wanders_from, wanders_for) = (1 + rng.below(60), rng.below(300), rng.below(300))
  var fixes = List<Fix>(), second = 0
  for meter in -500..0 by interval { fixes.push(fix_at(F64(meter), 0.0, 2000, meter)) }
  while second < 300 + interval {
    if wanders_from <= second < wanders_from + wanders_for {
      north = rng.float() * 20.0 - 10.0
      east = rng.float() * 20.0 - 10.0
    }

    fixes.push(fix_at(north, east, 2000, second))
    second += interval
  }

  for meter in interval..500 by interval {
    fixes.push(fix_at(F64(meter), 0.0, 2000, second + meter))
  }

  // If more than one fix is left there, it's a stop and the walking around it. That stop is under
  // 15 m off the path.
  cleaned = clean(fixes)
  if cleaned.count(fix => fix.position.distance_to(place(0.0)) <= 20.0) > 1 {
    expect length(cleaned) <= cleaned[0].distance_to(cleaned[cleaned.size - 1]) + 30.0
  }
}

test "a steady walk is left as it is" {
  fixes = walk_north([2000, 2004, 2009, 2011, 2010], 20)
  expect clean(fixes) == fixes
}

test "slow switchbacks are not a rest" {
  // Legs of 48 m, 10 m apart, at 1.4 km/h.
  fixes = List.filled_by(200, at => {
    fix_at(F64(at) * 2.5, F64((at % 8 - 4).abs()) * 12.0, 2000 + at * 2, at * 31)
  })

  expect clean(fixes) == fixes
}

test "tight switchbacks are not a rest either, since they gain height" {
  // Legs of 24 m, 4 m apart, that climb at 16%.
  fixes = List.filled_by(200, at => {
    fix_at(F64(at) * 2.0, F64((at % 4 - 2).abs()) * 12.0, 2000 + at * 2, at * 31)
  })

  expect length(clean(fixes)) == length(fixes)
  expect length(clean(fixes.reversed().map(fix => Fix { ..fix, time: none }))).round()
    == length(fixes).round()
}

test "tight switchbacks keep their length with jitter of 2 m either way" {
  for seed in 0..20 {
    var rng = random.new(u64(seed))
    fixes = List.filled_by(200, at => {
      fix_at(F64(at) * 2.0, F64((at % 4 - 2).abs()) * 12.0, 1998 + at * 2 + rng.below(5), at * 31)
    })

    expect clean(fixes) == fixes
  }
}

test "a very slow walk keeps its length" {
  fixes = List.filled_by(100, at => fix_at(F64(at) * 11.0, 0.0, 2000, at * 200))
  expect length(clean(fixes)) > length(fixes) - 2.0 * leaving_radius
}

test "a rest makes a flat walk no hillier" {
  for seed in 0..40 {
    route = Profile.of(clean(walk_with_rest(u64(seed), 500))) else panic("the walk goes somewhere")
    expect sections.totals(route.heights, sections.split(route.heights, 10))
      == sections.Totals { ascent: 0, descent: 0 }
  }
}

test "a rest on a slope, on a summit or in a gorge makes no climb, and hides none" {
  (ground, rest_at) = (each(Ground.all), each(0, 500, 1000))
  walked = outline(walk_with_rest(0, rest_at, ground, seconds: 0))
  for seed in 0..20 {
    timed = walk_with_rest(u64(seed), rest_at, ground)
    for rested in [outline(timed), outline(without_times(timed))] {
      expect rested.trends == walked.trends
      expect (rested.length - walked.length).abs() <= 30

      // At an end or a summit, the median of the rest's jitter stands in for the true height.
      error = if rest_at == 500 and ground.before == ground.after { 0 } else { 6 }
      expect (rested.ascent - walked.ascent).abs() <= error
      expect (rested.descent - walked.descent).abs() <= error
    }
  }
}

// How many of 40 drawn rests make the walk longer, or give it other climbs.
fn missed_rests(ground: Ground, seconds: Int) -> Int {
  walked = true_outline(500, ground)
  List
    .filled_by(40, seed => outline(walk_with_rest(u64(seed), 500, ground, seconds)))
    .count(rested => rested.length > walked.length + 30 or rested.trends != walked.trends)
}

test "the jitter in a short rest isn't taken for switchbacks" {
  ground = each(Ground.all)
  expect missed_rests(ground, 600) == 0

  // The limit of rule 5 in NOTES.md.
  expect missed_rests(ground, 330) <= 3
}

// The receiver stands still, and records a fix every `interval` seconds.
fn walk_with_still_rest(rest_at: Int, ground: Ground, seconds: Int, interval: Int) -> List<Fix> {
  var fixes = List<Fix>()
  for meter in 0..rest_at by 5 { fixes.push(ground.fix(meter, rest_at, meter)) }
  for second in 0..seconds by interval {
    fixes.push(ground.fix(rest_at, rest_at, rest_at + second))
  }

  for meter in rest_at..=1000 by 5 { fixes.push(ground.fix(meter, rest_at, seconds + meter)) }
  fixes
}

test "a still rest adds nothing, and takes next to nothing off a summit or an end" {
  (ground, rest_at, seconds) = (each(Ground.all), each(0, 500, 1000), each(330, 1800))
  walked = true_outline(rest_at, ground)
  rested = outline(walk_with_still_rest(rest_at, ground, seconds, each(1, 30, seconds)))
  expect rested.trends == walked.trends
  expect 0 <= walked.length - rested.length <= 20
  expect 0 <= walked.ascent - rested.ascent <= 3
  expect 0 <= walked.descent - rested.descent <= 3
}

test "one bad height never sets a rest's, even if the recording is paused on it" {
  (rest_at, interval) = (each(0, 500, 1000), each(30, 1800))
  var fixes = walk_with_still_rest(rest_at, :flat, 1800, interval)
  fixes[rest_at / 5 + each(0, 1)].height += each(-4000, 4000)
  expect outline(fixes).trends == [:level]
}

test "a height that drifts for as long as a rest lasts makes no climb" {
  var fixes = walk_with_still_rest(500, :flat, 1800, 30)
  (east, meters) = (each(0.0, 12.0), each(1970, 2030))
  for at in 102..158 {
    fixes[at] = fix_at(500.0, if at % 9 == 0 { east } else { 0.0 }, meters, at * 30 - 2500)
  }

  expect outline(fixes).trends == [:level]
}

test "a rest on top of a knoll doesn't hide it" {
  // Out to a knoll 20 m high, half an hour there, and back.
  fixes = List.filled_by(202, at => {
    (meter, pause) = if at <= 100 { (at * 5, 0) } else { (at * 5 - 5, 1800) }
    away = (meter - 500).abs()
    fix_at(F64(-away), 0.0, 2000 + max(20 - away * 3 / 10, 0), meter + pause)
  })

  expect outline(fixes).trends == [:climb, :descent]
}

test "tracks with no fixes, or one, are left alone" {
  expect clean([]).is_empty()
  expect clean(walk_north([2000], 10)).size == 1
}

test "rests beside both ends of a round trip leave its ends where they were" (seed: u64) {
  var rng = random.new(seed)
  fixes = Walk((0, 0, 2000), 1 + rng.below(20))
    .through([(30, 0, 2000)])
    .resting(draw_drifts(edit rng, 60, 15.0), 10)
    .through([(300, 0, 2000), (0, 300, 2000), (-300, 0, 2000), (-125, 0, 2000)])
    .resting(draw_drifts(edit rng, 60, 15.0), 10)
    .through([(-95, 0, 2000)])
    .fixes()
  route = Profile.of(clean(fixes)) else panic("the walk goes somewhere")
  expect route.positions.first() == place(0.0) and route.positions.last() == place(-95.0)
}

// A route for each way that a short slope can lead to a top, a bottom or an end. Each comes with
// the index of that corner.
fn routes_with_slope(run: Int, rise: Int) -> List<(List<Corner>, Size)> {
  start = (0, 0, 2000)
  foot = (200, 0, 2000)
  end = (500, 0, 2000)
  ahead = (200 + run, 0, 2000 + rise)
  aside = (200, run, 2000 + rise)
  below = (200 - 4 * run, 0, 2000 - 4 * rise)
  [
    ([start, foot, ahead, foot, start], 2),
    ([start, foot, aside, foot, start], 2),
    ([start, foot, aside, foot, end], 2),
    ([start, foot, ahead, (200 + 2 * run, 0, 2000), end], 2),
    ([below, foot, ahead, foot, below], 2),
    ([start, foot, ahead], 2),
    ([ahead, foot, start], 0),
  ]
}

// The heights of both ends, the top and the bottom.
fn key_heights(walk: Walk) -> List<Height> {
  route = Profile.of(clean(walk.fixes())) else panic("the walk goes somewhere")
  [route.heights[0], route.heights[route.last()], route.highest(), route.lowest()]
}

// The receiver stays put, scatters within 5 m, or flips from 5 m on one side to 5 m on the other.
fn draw_stop(edit rng: random.Rng, count: Int) -> List<Drift> {
  if rng.below(4) == 0 {
    return List.filled_by(count, at => (0.0, [5.0, -5.0][at % 2], 0.0))
  }

  radius = [0.0, 2.0, 5.0][rng.below(3)]
  draw_drifts(edit rng, count, radius, 1.0)
}

test "a rest within 5 m of one spot moves no end, top or bottom by over 5 m" (seed: u64) {
  var rng = random.new(seed)

  // The slope is 20 to 60 m long, and up to 40% either way.
  quarter = 5 + rng.below(11)
  rise = 4 * (1 + rng.below(quarter * 2 / 5)) * [-1, 1][rng.below(2)]
  (spacing, interval) = ([1, 2, 5, 10, 20, 100][rng.below(6)], [2, 10, 60][rng.below(3)])
  for (corners, top) in routes_with_slope(4 * quarter, rise) {
    // The rest is at a quarter of the leg to that corner, or of the one from it.
    (leg, share) = ((top + rng.below(2)).clamp(1, corners.size - 1), rng.below(5))
    (from, to) = (corners[leg - 1], corners[leg])
    spot = (
      from.0 + (to.0 - from.0) * share / 4,
      from.1 + (to.1 - from.1) * share / 4,
      from.2 + (to.2 - from.2) * share / 4,
    )

    arrived = Walk(corners[0], spacing).through(corners[1..leg] + [spot])
    count = (240 + rng.below(1000)) / interval
    drifts = draw_stop(edit rng, count)
    without = key_heights(arrived.through(corners[leg..]))
    for at, height in key_heights(arrived.resting(drifts, interval).through(corners[leg..])) {
      expect (height - without[at]).abs() <= 500
    }
  }
}

test "stops at a viewpoint's foot both ways, and on its top, don't hide it" {
  foot = (200, 0, 2000)
  top = (240, 0, 2020)
  arrived = Walk((0, 0, 2000), each(1, 5, 20)).through([foot])
  without = key_heights(arrived.through([top, foot, (0, 0, 2000)]))
  rested = arrived.standing().through([top]).standing().through([foot]).standing()
  for at, height in key_heights(rested.through([(0, 0, 2000)])) {
    expect (height - without[at]).abs() <= 500
  }
}

test "a stop among switchbacks leaves their top" {
  // Legs of 40 m, 12 m apart, that climb at 15%.
  corners = List.filled_by(9, at => (at * 12, at % 2 * 40, 2000 + at * 6))
  bend = each(4..9)
  walk = Walk((-200, 0, 2000), each(1, 5, 20)).through(corners[..bend])
  expect (key_heights(walk.standing().through(corners[bend..]))[1] - 204_800).abs() <= 100
}

test "a stop that flips from side to side leaves the slope beside it" {
  foot = (200, 0, 2000)
  bottom = (200, 56, 1980)
  end = (500, 0, 2000)

  // The first is split between two spots, and the second has a spot that takes in the bottom.
  walks: List<(Int, List<Corner>, Int, List<Corner>)> = [
    (10, [foot, bottom, (200, 14, 1995)], 4, [foot, end]),
    (2, [foot, (200, 42, 1985)], 20, [bottom, foot, end]),
  ]
  for (spacing, before, count, after) in walks {
    arrived = Walk((0, 0, 2000), spacing).through(before)
    drifts = List.filled_by(count, at => (0.0, [5.0, -5.0][at % 2], 0.0))
    without = key_heights(arrived.through(after))
    expect (key_heights(arrived.resting(drifts, 60).through(after))[3] - without[3]).abs() <= 100
  }
}

test "wandering around a stop is removed, even if no fix is nearer to it than the last" {
  walk = Walk((-200, 0, 2000), 40)
    .through([(0, 0, 2000)])
    .resting(List.filled(6, (0.0, 0.0, 0.0)), 40)
    .resting([(0.0, 11.0, 0.0), (-11.0, 11.0, 0.0), (-12.0, -12.0, 0.0)], 40)
    .through([(200, 0, 2000)])
  expect length(clean(walk.fixes())).round() == 400.0
}

test "ten minutes on the level within 25 m of one place are a rest" (seed: u64) {
  var rng = random.new(seed)
  (radius, speed) = (10.0 + F64(rng.below(16)), 0.3 + 1.2 * rng.float())
  (interval, jitter) = ([2, 5, 10, 30][rng.below(4)], [0.0, 3.0][rng.below(2)])
  (pause_from, pause) = (rng.below(600), [0, 60, 180][rng.below(3)])

  // Laps of a circle or an oval beside the path, with a pause on the way.
  flatness = [1.0, 0.6][rng.below(2)]
  drifts = List.filled_by((600 + rng.below(2) * rng.below(1200)) / interval + 1, at => {
    second = at * interval
    angle = speed * F64(second - (second - pause_from).clamp(0, pause)) / radius
    up = jitter * (2.0 * rng.float() - 1.0)
    (flatness * radius * angle.sin(), radius * (1.0 - angle.cos()), up)
  })

  rise = rng.below(2) * 30
  walk = Walk((0, 0, 2000 - rise), [2, 10, 30, 300][rng.below(4)])
    .through([(300, 0, 2000)])
    .resting(drifts, interval)
    .through([(600, 0, 2000 + rise)])

  // All that's left is the way to the stroll's middle and back.
  strolled = outline(walk.fixes())
  expect strolled.length <= 650 and (strolled.ascent, strolled.descent) == (2 * rise, 0)
}

test "ten minutes of climbing within 25 m of one place are still walking" {
  // Switchbacks with legs of 40 m, and a path that winds up a knoll and down again.
  zigzag = List.filled_by(17, at => (300 + at * 3 / 2, at % 2 * 40, 2000 + at * 4))
  spiral = List.filled_by(25, at => {
    (300 + [0, 0, 32, 32][at % 4], [0, 32, 32, 0][at % 4], 2000 + 2 * min(at, 24 - at))
  })

  fixes = Walk((0, 0, 2000), 20).through(each(zigzag, spiral)).fixes()
  expect clean(fixes) == fixes
}

// A flat kilometer, with a rest halfway. The host sits for 3 to 10 minutes, and then wanders within
// 20 m for 2 to 5 more, while the heights are up to 5 m out.
fn sit_and_wander(seed: u64) -> List<Fix> {
  var rng = random.new(seed)
  interval = [5, 10, 30, 60][rng.below(4)]
  (sits, wanders) = (180 + rng.below(421), 120 + rng.below(181))
  Walk((0, 0, 2000), [2, 10, 30][rng.below(3)])
    .through([(500, 0, 2000)])
    .resting(draw_drifts(edit rng, sits.ceil_div(interval), 2.0, 1.0), interval)
    .resting(draw_drifts(edit rng, wanders.ceil_div(interval), 20.0, 5.0), interval)
    .through([(1000, 0, 2000)])
    .fixes()
}

// These are today's results. They're the price of keeping a small top beside a stop, and README.md
// quotes them.
test "27 of 300 rests that sit and then wander add length, and none adds a climb" {
  rested = List.filled_by(300, seed => outline(sit_and_wander(u64(seed))))
  expect rested.all(walk => walk.trends == [:level] and (walk.ascent, walk.descent) == (0, 0))

  // The others are right to the meter.
  added = rested.map(walk => walk.length - 1000).filter(meters => meters.abs() > 1)
  expect added.size == 27
  expect added.min() == 33 and added.max() == 160 and added.sum() == 1981
}
