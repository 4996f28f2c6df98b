import random
import ./profile { Profile }
import ./walks { fix_at, walk_north }

// A flat kilometer with a rest of half an hour on the way. While it lasts, the position drifts up
// to 20 m in each direction, and the height by up to 15 m.
fn walk_with_rest(seed: u64, rest_at: Int) -> List<Fix> {
  var rng = random.new(seed), fixes = List<Fix>(), north = 0.0, east = 0.0
  for meter in 0..rest_at by 5 { fixes.push(fix_at(F64(meter), 0.0, 2000, meter)) }
  for second in 0..1800 by 5 {
    north = (north + rng.float() * 12.0 - 6.0).clamp(-20.0, 20.0)
    east = (east + rng.float() * 12.0 - 6.0).clamp(-20.0, 20.0)
    fixes.push(fix_at(F64(rest_at) + north, east, 1985 + rng.below(31), rest_at + second))
  }

  for meter in rest_at..=1000 by 5 { fixes.push(fix_at(F64(meter), 0.0, 2000, 1800 + meter)) }
  fixes
}

test "wandering in a rest adds next to no length, with or without times" {
  for seed in 0..40 {
    for rest_at in [0, 500, 1000] {
      timed = walk_with_rest(u64(seed), rest_at)
      expect length(timed) > 2000.0
      expect 950.0 < length(clean(timed)) < 1080.0
      expect 950.0 < length(clean(timed.map(fix => Fix { ..fix, time: none }))) < 1080.0
    }
  }
}

test "a long rest with little wandering is found by its times" {
  stay = [
    fix_at(100.0, 0.0, 2000, 100),
    fix_at(100.0, 12.0, 2020, 400),
    fix_at(100.0, -12.0, 1980, 700),
  ]
  cleaned = clean([fix_at(0.0, 0.0, 2000, 0)] + stay + [fix_at(200.0, 0.0, 2000, 800)])
  expect cleaned.map(fix => fix.height) == [200_000, 200_000, 200_000]
  expect length(cleaned).round() == 200.0
}

test "a steady walk is left as it is" {
  fixes = walk_north([2000, 2004, 2009, 2011, 2010], 20)
  expect clean(fixes) == fixes
}

test "slow switchbacks are not a rest" {
  // Legs of 48 m, 10 m apart, at 1.4 km/h.
  fixes = List.filled_by(200, at => {
    fix_at(F64(at) * 2.5, F64((at % 8 - 4).abs()) * 12.0, 2000 + at * 2, at * 31)
  })

  expect clean(fixes) == fixes
}

test "tight switchbacks are not a rest either, since they gain height" {
  // Legs of 24 m, 4 m apart, that climb at 16%.
  fixes = List.filled_by(200, at => {
    fix_at(F64(at) * 2.0, F64((at % 4 - 2).abs()) * 12.0, 2000 + at * 2, at * 31)
  })

  expect length(clean(fixes)) == length(fixes)
  expect length(clean(fixes.reversed().map(fix => Fix { ..fix, time: none }))).round()
    == length(fixes).round()
}

test "a very slow walk keeps its length" {
  fixes = List.filled_by(100, at => fix_at(F64(at) * 11.0, 0.0, 2000, at * 200))
  expect length(clean(fixes)) > length(fixes) - 2.0 * leaving_radius
}

test "a rest makes a flat walk no hillier" {
  for seed in 0..40 {
    route = Profile.of(clean(walk_with_rest(u64(seed), 500))) else panic("the walk goes somewhere")
    expect sections.totals(route.heights, sections.split(route.heights, 10))
      == sections.Totals { ascent: 0, descent: 0 }
  }
}

test "tracks with no fixes, or one, are left alone" {
  expect clean([]).is_empty()
  expect clean(walk_north([2000], 10)).size == 1
}
