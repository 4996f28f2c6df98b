import random
import ./walks { fix_at, time_at }

// A flat walk north at 1 m/s, with a fix every 30 seconds that's this many meters east of the path.
fn walk_with(offsets: [Int]) -> List<Fix> {
  List.filled_by(offsets.size, at => fix_at(F64(at * 30), F64(offsets[at]), 2000, at * 30))
}

// Two and a half minutes on the path.
const path: List<Int> = [0, 0, 0, 0, 0, 0]

// The indexes of the fixes that are left out.
fn strays_in(fixes: [Fix]) -> List<Int> {
  kept = without_strays(fixes)
  List.filled_by(fixes.size, at => at).filter(at => not kept.has(fixes[at]))
}

fn strays_of(offsets: [Int]) -> List<Int> { strays_in(walk_with(offsets)) }

fn is_leap_of(north: F64, up: Int, seconds: Int) -> Bool {
  is_leap(fix_at(0.0, 0.0, 2000, 0), fix_at(north, 0.0, 2000 + up, seconds))
}

test is_leap_of {
  49.9, 0, 1    => false
  50.1, 0, 1    => true
  179.9, 0, 30  => false
  180.1, 0, 30  => true
  0.0, 50, 1    => false
  0.0, 51, 1    => true
  0.0, -51, 1   => true
  0.0, 60, 60   => false
  0.0, 61, 60   => true
  49.0, 49, 0   => false
  51.0, 0, 0    => true
  49.0, 0, -600 => false
  51.0, 0, -600 => true
}

test "a stray fix is dropped, but a detour at walking pace is kept" {
  ends = (fix_at(0.0, 0.0, 2000, 0), fix_at(20.0, 0.0, 2000, 20))
  expect without_strays([ends.0, fix_at(10.0, 300.0, 2000, 10), ends.1]) == [ends.0, ends.1]
  detour = [ends.0, fix_at(10.0, 300.0, 2000, 300), fix_at(20.0, 0.0, 2000, 600)]
  expect without_strays(detour) == detour
}

test "a run is short for 2 minutes, and no longer" {
  var fixes = walk_with(path + [400, 400, 400, 400, 400] + path)
  expect strays_in(fixes) == [6, 7, 8, 9, 10]
  fixes[10].time = time_at(300) + 1ms
  expect strays_in(fixes) == []
}

test "a run is kept unless the track leaps back from it" {
  expect strays_of([0, 400, 300, 200, 100, 0]) == []
  expect strays_of([0, 400, 400, 2000, 2000]) == []
}

test "a glitch is left out whole, even if part of it was in reach" {
  expect strays_of([0, 400, -300, 0, 0]) == [1, 2]
  expect strays_of([0, 400, -300, 900, 0, 0]) == [1, 2, 3]
}

test "the good fixes between a glitch and the next leap are kept" {
  expect strays_of([0, 400, 0, 0, 400, 0, 0]) == [1, 4]
  expect strays_of([0, 400, 0, 0, 0, 400, 400, 400, 0]) == [1, 5, 6, 7]
  expect strays_of(path + [400, 0, 0, 400, 400, 400, 400, 400, 400]) == [6]
}

test "a fix with no time makes no leap, but goes with the run that it's in" {
  var fixes = walk_with([0, 400, 400, 400, 0])
  expect strays_in(fixes.map(fix => Fix { ..fix, time: none })) == []
  fixes[2].time = none
  expect strays_in(fixes) == [1, 2, 3]
}

test "a long run isn't short because its clock goes back" {
  var fixes = walk_with(path + [400, 400, 400, 400, 400, 400, 400] + path)
  fixes[12].time = fixes[6].time
  fixes[13].time = fixes[7].time
  expect strays_in(fixes) == []
}

test "a run at either end is left out if it's short, even with leaps in it" {
  expect strays_of([900] + path + [900]) == [0, 7]
  expect strays_of([2000, -2000, 4000, 4000, 4000] + path) == [0, 1, 2, 3, 4]
  expect strays_of(path + [4000, 4000, 4000, -2000, 2000]) == [6, 7, 8, 9, 10]
  expect strays_of([2000, -2000, 4000, 4000, 4000, 4000] + path) == []
  expect strays_of(path + [4000, 4000, 4000, 4000, -2000, 2000]) == []
}

test "a run at an end is kept unless over 2 minutes with no leap lie beside it" {
  expect strays_of([900, 0, 0, 0, 0, 0]) == []
  expect strays_of([0, 0, 0, 0, 0, 900]) == []
  expect strays_of([900, 0, 0, 0, 0, 0] + List.filled(6, 4000)) == []
}

test "the ends are judged after the runs on the way are gone" {
  expect strays_of([0, 900, 0, 0, 0, 0, 0, 0, 900, 0]) == [1, 8]
  expect strays_of([4000, 0, 0, 900, 0, 0, 0]) == [0, 3]
}

// A limit of rule 7 in NOTES.md.
test "at an end, a stray in walking reach beyond another passes for a good fix" {
  expect strays_of(path + [900, -300]) == [6]
  expect strays_of([-300, 900] + path) == [1]

  var fixes = walk_with(path + [900, 900, 900, 0])
  fixes[9].height += 10_700
  expect strays_in(fixes) == [6, 7, 8]
}

test "a run at an end is kept if there's no telling how long it lasts" {
  var fixes = walk_with([900, 900, 0, 0, 0, 0, 0, 0, 900, 900])
  fixes[0].time = none
  fixes[9].time = none
  expect strays_in(fixes) == []
}

test "if the clock never moves, only a single fix is a short run" {
  out_and_back = [0, 60, 120, 180, 240, 235, 175, 115, 55, 5]
  expect strays_in(out_and_back.map(north => fix_at(F64(north), 0.0, 2000, 0))) == []
  expect strays_in([0, 10, 400, 30, 40].map(north => fix_at(F64(north), 0.0, 2000, 0))) == [2]
}

// Five minutes of a slow walk. The 100 fixes' clock stands still for `count` of them.
fn walk_with_frozen_clock(from: Int, count: Int) -> List<Fix> {
  List.filled_by(100, at => {
    fix_at(F64(at), 0.0, 2000, 3 * if from <= at < from + count { from } else { at })
  })
}

test "a short glitch stays just when it holds two points of a stuck clock" (seed: u64) {
  var rng = random.new(seed)
  (size, count) = (1 + rng.below(15), 8 + rng.below(7))
  first = each(0, 40, 100 - size)
  glitch = List.filled_by(size, at => first + at)
  for from in max(first - count, 0)..=min(first + size, 100 - count) {
    var fixes = walk_with_frozen_clock(from, count)
    for at in glitch { fixes[at].height = 0 }
    stays = count > 10 and glitch.count(at => from <= at < from + count) >= 2
    expect strays_in(fixes) == if stays { [] } else { glitch }
  }
}

test "a clock is still stuck at an end, once a stray among its 11 points is gone" {
  first = each(0, 89)
  var fixes = walk_with_frozen_clock(first, 11)
  for at in first..first + 11 { fixes[at].height = 0 }
  fixes[first + 5].height = 500_000
  expect strays_in(fixes) == [first + 5]
}

test "points with no time aren't a stuck clock" {
  var fixes = walk_with_frozen_clock(0, 0)
  for at in 40..55 { fixes[at].height = 0 }
  for at in 41..54 { fixes[at].time = none }
  expect strays_in(fixes).size == 15
}

test "tracks with no fixes, or one, have no strays" {
  expect without_strays([]).is_empty()
  expect strays_of([0]) == []
}

type Lane = on_path | near | other_side | far

test "a file without the strays would lose no more points" (lanes: List<Lane>) {
  kept = without_strays(walk_with(lanes.map(lane => [0, 400, -250, 2000][Int(lane)])))
  expect without_strays(kept) == kept
}
