import random
import ./sections { Trend }
import ./walks { Walk, draw_drifts, fix_at, place, route_of, walk_north }

// The slope on each side of a rest, in percent, and whether the walk turns back there.
table Ground    | before: Int | after: Int | turns_back: Bool {
  flat          | 0           | 0          | false
  gentle_climb  | 10          | 10         | false
  steep_climb   | 40          | 40         | false
  steep_descent | -40         | -40        | false
  shoulder      | 30          | 0          | false
  summit        | 30          | -30        | false
  dead_end_peak | 30          | -30        | true
  gorge         | -30         | 30         | false
}

// A kilometer at 1 m/s, with a rest at a height of 2000 m. While it lasts, the position drifts up
// to 20 m in each direction, and the height by up to 15 m.
fn walk_with_rest(
  seed: u64,
  rest_at: Int,
  ground: Ground = :flat,
  seconds: Int = 1800,
) -> List<Fix> {
  var rng = random.new(seed), fixes = List<Fix>(), north = 0.0, east = 0.0
  for meter in 0..rest_at by 5 { fixes.push(ground.fix(meter, rest_at, meter)) }
  for second in 0..seconds by 5 {
    north = (north + rng.float() * 12.0 - 6.0).clamp(-20.0, 20.0)
    east = (east + rng.float() * 12.0 - 6.0).clamp(-20.0, 20.0)
    fixes.push(fix_at(F64(rest_at) + north, east, 1985 + rng.below(31), rest_at + second))
  }

  for meter in rest_at..=1000 by 5 { fixes.push(ground.fix(meter, rest_at, seconds + meter)) }
  fixes
}

fn Ground.fix(self, meter: Int, rest_at: Int, second: Int) -> Fix {
  past = meter - rest_at
  north = if @turns_back { rest_at - past.abs() } else { meter }
  percent = if past < 0 { @before } else { @after }
  Fix { ..fix_at(F64(north), 0.0, 0, second), height: Height(200_000 + past * percent) }
}

// What a card would say of a recording, in meters.
data Outline { length: Int, ascent: Int, descent: Int, trends: List<Trend> }

fn outline(fixes: [Fix]) -> Outline {
  route = route_of(clean(fixes))
  parts = sections.split(route.heights, 10)
  totals = sections.totals(route.heights, parts)
  Outline {
    length: route.length() / 100,
    ascent: totals.ascent,
    descent: totals.descent,
    trends: parts.map(part => part.trend),
  }
}

// The walk with no rest. Its fixes are too far apart to be thinned, so one is on the very summit.
fn true_outline(rest_at: Int, ground: Ground) -> Outline {
  outline(List.filled_by(51, at => ground.fix(at * 20, rest_at, at * 20)))
}

fn without_times(fixes: [Fix]) -> List<Fix> { fixes.map(fix => Fix { ..fix, time: none }) }

test "wandering in a rest adds next to no length, with or without times" {
  for seed in 0..40 {
    for rest_at in [0, 500, 1000] {
      timed = walk_with_rest(u64(seed), rest_at)
      expect length(timed) > 2000.0
      expect 950.0 < length(clean(timed)) < 1080.0
      expect 950.0 < length(clean(timed.map(fix => Fix { ..fix, time: none }))) < 1080.0
    }
  }
}

test "a long rest with little wandering is found by its times" {
  stay = [
    fix_at(100.0, 0.0, 2000, 100),
    fix_at(100.0, 12.0, 2020, 400),
    fix_at(100.0, -12.0, 1980, 700),
  ]
  cleaned = clean([fix_at(0.0, 0.0, 2000, 0)] + stay + [fix_at(200.0, 0.0, 2000, 800)])
  expect cleaned.map(fix => fix.height) == [200_000, 200_000, 200_000]
  expect length(cleaned).round() == 200.0
}

test "a rest is found if the receiver wanders at first, and then settles" {
  var fixes = walk_north(List.filled(15, 2000), 35)
  drift: List<(F64, Int)> = [(20.0, 2015), (-5.0, 2025), (20.0, 2025), (-5.0, 2020), (15.0, 2010)]
  for at, (east, meters) in drift + List.filled(40, (0.0, 2000)) {
    fixes.push(fix_at(490.0, east, meters, 520 + at * 30))
  }

  for north in 525..=980 by 35 { fixes.push(fix_at(F64(north), 0.0, 2000, 1350 + north)) }
  rested = outline(fixes)
  expect rested.trends == [:level] and rested.length <= 985
}

test "five minutes in one place are removed, whenever the receiver wanders" (seed: u64) {
  var rng = random.new(seed), north = 0.0, east = 0.0
  (interval, wanders_from, wanders_for) = (1 + rng.below(60), rng.below(300), rng.below(300))
  var fixes = List<Fix>(), second = 0
  for meter in -500..0 by interval { fixes.push(fix_at(F64(meter), 0.0, 2000, meter)) }
  while second < 300 + interval {
    if wanders_from <= second < wanders_from + wanders_for {
      north = rng.float() * 20.0 - 10.0
      east = rng.float() * 20.0 - 10.0
    }

    fixes.push(fix_at(north, east, 2000, second))
    second += interval
  }

  for meter in interval..500 by interval {
    fixes.push(fix_at(F64(meter), 0.0, 2000, second + meter))
  }

  // If more than one fix is left there, it's a stop and the walking around it. That stop is under
  // 15 m off the path.
  cleaned = clean(fixes)
  if cleaned.count(fix => fix.position.distance_to(place(0.0)) <= 20.0) > 1 {
    expect length(cleaned) <= cleaned[0].distance_to(cleaned[cleaned.size - 1]) + 30.0
  }
}

test "a steady walk is left as it is" {
  fixes = walk_north([2000, 2004, 2009, 2011, 2010], 20)
  expect clean(fixes) == fixes
}

test "slow switchbacks are not a rest" {
  // Legs of 48 m, 10 m apart, at 1.4 km/h.
  fixes = List.filled_by(200, at => {
    fix_at(F64(at) * 2.5, F64((at % 8 - 4).abs()) * 12.0, 2000 + at * 2, at * 31)
  })

  expect clean(fixes) == fixes
}

test "tight switchbacks are not a rest either, since they gain height" {
  // Legs of 24 m, 4 m apart, that climb at 16%.
  fixes = List.filled_by(200, at => {
    fix_at(F64(at) * 2.0, F64((at % 4 - 2).abs()) * 12.0, 2000 + at * 2, at * 31)
  })

  expect length(clean(fixes)) == length(fixes)
  expect length(clean(fixes.reversed().map(fix => Fix { ..fix, time: none }))).round()
    == length(fixes).round()
}

test "tight switchbacks keep their length with jitter of 2 m either way" {
  for seed in 0..20 {
    var rng = random.new(u64(seed))
    fixes = List.filled_by(200, at => {
      fix_at(F64(at) * 2.0, F64((at % 4 - 2).abs()) * 12.0, 1998 + at * 2 + rng.below(5), at * 31)
    })

    expect clean(fixes) == fixes
  }
}

test "a very slow walk keeps its length" {
  fixes = List.filled_by(100, at => fix_at(F64(at) * 11.0, 0.0, 2000, at * 200))
  expect length(clean(fixes)) > length(fixes) - 2.0 * leaving_radius
}

test "a rest makes a flat walk no hillier" {
  for seed in 0..40 {
    route = route_of(clean(walk_with_rest(u64(seed), 500)))
    expect sections.totals(route.heights, sections.split(route.heights, 10))
      == sections.Totals { ascent: 0, descent: 0 }
  }
}

test "a rest on a slope, on a summit or in a gorge makes no climb, and hides none" {
  (ground, rest_at) = (each(Ground.all), each(0, 500, 1000))
  walked = outline(walk_with_rest(0, rest_at, ground, seconds: 0))
  for seed in 0..20 {
    timed = walk_with_rest(u64(seed), rest_at, ground)
    for rested in [outline(timed), outline(without_times(timed))] {
      expect rested.trends == walked.trends
      expect (rested.length - walked.length).abs() <= 30

      // At an end or a summit, the median of the rest's jitter stands in for the true height.
      error = if rest_at == 500 and ground.before == ground.after { 0 } else { 6 }
      expect (rested.ascent - walked.ascent).abs() <= error
      expect (rested.descent - walked.descent).abs() <= error
    }
  }
}

// How many of 40 drawn rests make the walk longer, or give it other climbs.
fn missed_rests(ground: Ground, seconds: Int) -> Int {
  walked = true_outline(500, ground)
  List
    .filled_by(40, seed => outline(walk_with_rest(u64(seed), 500, ground, seconds)))
    .count(rested => rested.length > walked.length + 30 or rested.trends != walked.trends)
}

test "the jitter in a short rest isn't taken for switchbacks" {
  ground = each(Ground.all)
  expect missed_rests(ground, 600) == 0

  // The limit of rule 5 in NOTES.md.
  expect missed_rests(ground, 330) <= 3
}

test "tracks with no fixes, or one, are left alone" {
  expect clean([]).is_empty()
  expect clean(walk_north([2000], 10)).size == 1
}

test "rests beside both ends of a round trip leave its ends where they were" (seed: u64) {
  var rng = random.new(seed)
  fixes = Walk((0, 0, 2000), 1 + rng.below(20))
    .through([(30, 0, 2000)])
    .resting(draw_drifts(edit rng, 60, 15.0), 10)
    .through([(300, 0, 2000), (0, 300, 2000), (-300, 0, 2000), (-125, 0, 2000)])
    .resting(draw_drifts(edit rng, 60, 15.0), 10)
    .through([(-95, 0, 2000)])
    .fixes()
  route = route_of(clean(fixes))
  expect route.positions.first() == place(0.0) and route.positions.last() == place(-95.0)
}
