import random
import ./walks { fix_at, route_of, walk_north }

fn profile_of(meters: [Int], spacing: Int) -> Profile { route_of(walk_north(meters, spacing)) }

fn ascent(profile: Profile) -> Int {
  sections.totals(profile.heights, sections.split(profile.heights, 10)).ascent
}

test "an even slope stays even, from end to end" {
  profile = profile_of([1000, 1100], 995)
  expect profile.step == 995
  expect profile.heights == List.filled_by(101, at => Height(100_000 + at * 100))
}

test "jitter of 6 m either way makes no climbs on the flat" {
  for seed in 0..20 {
    var rng = random.new(u64(seed))
    meters = List.filled_by(500, _ => 1994 + rng.below(13))
    expect sections.split(profile_of(meters, 12).heights, 10).all(part => part.trend == :level)
  }
}

test "a spike is removed wherever it is, even if it lasts for two fixes" {
  for at in 0..19 {
    var meters = List.filled(20, 2000)
    meters[at] = 2200
    meters[at + 1] = 2150
    expect profile_of(meters, 12).heights.all(height => height == 200_000)
  }
}

test "a summit survives, whether its fixes are close or far apart" {
  expect ascent(profile_of([1000, 1100, 1200, 1100, 1000], 500)) == 196
  expect ascent(profile_of(List.filled_by(201, at => 1200 - (at - 100).abs() * 2), 10)) == 196
}

test "a lone fix at the end of a slope is no spike, unless it's as high as it's far" {
  // 300 m at 40%, and then one fix 55 m further on, as a rest leaves it.
  slope = walk_north(List.filled_by(31, at => 2000 + at * 4), 10)
  for (meters, expected) in [(2142, 2142), (2200, 2116)] {
    profile = route_of(slope + [fix_at(355.0, 0.0, meters, 355)])
    expect (profile.heights[profile.last()] - expected * 100).abs() <= 500
  }
}

test "a climb in a gap of the recording is no spike, even if only two fixes follow it" {
  // The phone is off for 1.5 km at 30%, and is turned on again at the top.
  top = [fix_at(1800.0, 0.0, 2450, 6000), fix_at(1803.0, 0.0, 2454, 6005)]
  profile = route_of(walk_north(List.filled(31, 2000), 10) + top)
  expect 450 <= ascent(profile) <= 454
}

test "the ends of a very steep slope are no spikes" {
  expect ascent(profile_of(List.filled_by(11, at => 2000 + at * 55), 100)) == 550
}

test "a little jitter on steep ground is no spike, however the fixes are spaced" (seed: u64) {
  var rng = random.new(seed), fixes = List<Fix>(), north = 0, meters = 4500
  for _ in 0..8 {
    fixes.push(fix_at(F64(north), 0.0, meters + rng.below(7) - 3, north))
    run = [0, 3, 10, 30, 100, 800][rng.below(6)]
    north += run
    meters += run * (rng.below(141) - 70) / 100
  }

  expect without_spikes(fixes) == fixes
}

test "a track that goes nowhere has no profile" {
  expect Profile.of([]) is none
  expect Profile.of(walk_north([2000, 2001], 3)) is none
}

test "filtering invents no height outside those recorded" (heights: List<Height>, spacing: u8) {
  meters = [0] + heights.map(height => height / 100) + [0]
  profile = profile_of(meters, Int(spacing) + 11)
  expect meters.any(height => height * 100 <= profile.lowest())
  expect meters.any(height => height * 100 >= profile.highest())
}
