// Finds a receiver's glitches, by the moves in a track that nobody could make on foot.
part stuck_clock

import ./track { Fix }

// A leap is over this many meters, along the ground or in height, and faster than that one's speed.
const leap_distance = 50.0
const ground_speed = 6.0  // meters per second
const vertical_speed = 1.0

const short_run = 2m

// The least time that a move takes on foot. One that's too small to be a leap counts as 0.
fn seconds_needed(from: Fix, to: Fix) -> F64 {
  along = from.distance_to(to)
  up_or_down = F64((to.height - from.height).abs()) / 100.0
  max(
    if along > leap_distance { along / ground_speed } else { 0.0 },
    if up_or_down > leap_distance { up_or_down / vertical_speed } else { 0.0 },
  )
}

// A move that goes back in time is given no time at all.
pub fn is_leap(from: Fix, to: Fix) -> Bool {
  // The other claims all go by this function, so it's held to the rule's own numbers.
  spec along = from.distance_to(to)
  spec up_or_down = F64((to.height - from.height).abs()) / 100.0
  claim if (from.time, to.time) is (some(start), some(end)) {
    seconds = max(end - start, 0s).float_seconds()
    result
      == ((along > 50.0 and along / 6.0 > seconds)
        or (up_or_down > 50.0 and up_or_down / 1.0 > seconds))
  } else {
    not result
  }

  (some(left), some(arrived)) = (from.time, to.time) else return false
  seconds_needed(from, to) > max(arrived - left, 0s).float_seconds()
}

// The clock may have been set back, or a file's tracks joined out of order.
fn are_long_apart(one: Fix, other: Fix) -> Bool {
  (some(first), some(second)) = (one.time, other.time) else return false
  (second - first).abs() > short_run
}

pub spec fn has_no_leap(fixes: [Fix]) -> Bool {
  every at in 1..fixes.size { not is_leap(fixes[at - 1], fixes[at]) }
}

// No time in the run is over 2 minutes from its first, and both its ends have one.
spec fn is_short_run(fixes: [Fix], from: Int, to: Int) -> Bool {
  0 <= from < to <= fixes.size
    and fixes[to - 1].time is not none
    and fixes[from].time is some(first)
    and every at in from..to {
      if fixes[at].time is some(time) { (time - first).abs() <= 120s }
    }
}

// The track leaps away to `fixes[from..to]`, which is a short run, and then leaps back.
spec fn is_stray_run(fixes: [Fix], from: Int, to: Int) -> Bool {
  0 < from < to < fixes.size
    and is_leap(fixes[from - 1], fixes[from])
    and is_short_run(fixes, from, to)
    and not holds_two(stuck_marks(fixes), from, to)
    and is_leap(fixes[to - 1], fixes[to])
    and not is_leap(fixes[from - 1], fixes[to])
}

// After keeping the fix at `before`, it's right to keep the one at `after` next: what's between
// them is a stray run, or else no such run begins there.
spec fn is_next_kept(fixes: [Fix], before: Int, after: Int) -> Bool {
  is_stray_run(fixes, before + 1, after)
    or (after == before + 1
      and every to in after..fixes.size { not is_stray_run(fixes, after, to) })
}

// `kept` has the fixes at these indexes, unchanged and in order, from the first fix to `last`.
// `stuck` says which of them had a stuck clock.
spec fn is_kept_at(kept: [Fix], stuck: [Bool], indexes: [Int], fixes: [Fix], last: Int) -> Bool {
  kept.size == indexes.size
    and stuck.size == indexes.size
    and (if kept.size == 0 {
      last == -1
    } else {
      indexes[0] == 0 and indexes[kept.size - 1] == last
    })
    and (every at, index in indexes {
      0 <= index < fixes.size
        and identical(kept[at], fixes[index])
        and stuck[at] == stuck_marks(fixes)[index]
    })
    and (every at in 1..indexes.size { is_next_kept(fixes, indexes[at - 1], indexes[at]) })
}

spec fn loses_just_stray_runs(fixes: [Fix], kept: [Fix], stuck: [Bool]) -> Bool {
  any indexes: List<Int> { is_kept_at(kept, stuck, indexes, fixes, fixes.size - 1) }
}

// The run has no leap, and two of its times are over 2 minutes apart.
spec fn is_long_walk(fixes: [Fix], from: Int, to: Int) -> Bool {
  0 <= from < to <= fixes.size
    and (every at in from + 1..to { not is_leap(fixes[at - 1], fixes[at]) })
    and any one in from..to {
      any other in from..to {
        (fixes[one].time, fixes[other].time) is (some(first), some(second))
          and second - first > 120s
      }
    }
}

// What comes before `start` is a short run, which leaps to a long walk.
spec fn is_stray_start(fixes: [Fix], start: Int, end: Int) -> Bool {
  is_short_run(fixes, 0, start)
    and start < fixes.size
    and is_leap(fixes[start - 1], fixes[start])
    and any to in start..=end { is_long_walk(fixes, start, to) }
}

// A long walk leaps to what comes from `end` on, which is a short run.
spec fn is_stray_end(fixes: [Fix], start: Int, end: Int) -> Bool {
  is_short_run(fixes, end, fixes.size)
    and end > 0
    and is_leap(fixes[end - 1], fixes[end])
    and any from in start..end { is_long_walk(fixes, from, end) }
}

spec fn is_trimmed_to(kept: [Fix], fixes: [Fix], stuck: [Bool], start: Int, end: Int) -> Bool {
  0 <= start <= end <= fixes.size
    and identical(kept, fixes[start..end])
    and (start == 0 or is_stray_start(fixes, start, end))
    and (end == fixes.size or is_stray_end(fixes, start, end))
    and not holds_two(stuck, 0, start)
    and not holds_two(stuck, end, fixes.size)
}

spec fn loses_only_stray_ends(fixes: [Fix], stuck: [Bool], kept: [Fix]) -> Bool {
  any start in 0..=fixes.size {
    any end in start..=fixes.size { is_trimmed_to(kept, fixes, stuck, start, end) }
  }
}

// Returns the index of each fix that the track leaps to.
pub fn leaps(fixes: [Fix]) -> List<Size> {
  claim every at in 1..fixes.size {
    if is_leap(fixes[at - 1], fixes[at]) { result.has(at) }
  }

  claim every at in result { 0 < at < fixes.size and is_leap(fixes[at - 1], fixes[at]) }
  claim every later in 0..result.size {
    every earlier in 0..later { result[earlier] < result[later] }
  }

  var found = List<Size>()
  for at in 1..fixes.size {
    if is_leap(fixes[at - 1], fixes[at]) { found.push(at) }
  }

  found
}

pub fn without_strays(take fixes: List<Fix>) -> List<Fix> {
  claim if has_no_leap(old fixes) { identical(result, old fixes) }
  spec left = without_stray_runs(old fixes)
  claim loses_just_stray_runs(old fixes, left.fixes, left.stuck)
    and loses_only_stray_ends(left.fixes, left.stuck, result)

  // However it leaps, a recording is never lost whole.
  claim result.is_empty() == (old fixes).is_empty()

  without_stray_ends(without_stray_runs(fixes))
}

// Leaves out each short run that the track leaps away to and back from.
fn without_stray_runs(take fixes: List<Fix>) -> MarkedTrack {
  claim if has_no_leap(old fixes) { identical(result.fixes, old fixes) }
  claim loses_just_stray_runs(old fixes, result.fixes, result.stuck)

  recorded = MarkedTrack.of(fixes)
  var kept = MarkedTrack {}, at: Size = 0
  spec var indexes = List<Int>()
  while at < recorded.fixes.size {
    invariant is_kept_at(kept.fixes, kept.stuck, indexes, recorded.fixes, at - 1)

    if at > 0 and is_leap(recorded.fixes[at - 1], recorded.fixes[at]) {
      at = recorded.end_of_stray_run(at)
    }

    kept.push_from(recorded, at)
    spec indexes = indexes + [at]
    at += 1
  }

  kept
}

// The track has leaped away to the fix at `from`. Returns the index of the one that it leaps back
// to, or `from` if it doesn't do so in time.
//
// Several leaps may count as back, and the one that lands nearest is taken. The first could land on
// more of the same glitch, and the last could come after good fixes and a second glitch.
fn MarkedTrack.end_of_stray_run(self, from: Size) -> Size {
  proved require @stuck == stuck_marks(@fixes)
  proved require 0 < from < @fixes.size and is_leap(@fixes[from - 1], @fixes[from])
  claim result == from or is_stray_run(@fixes, from, result)
  claim if result == from {
    every to in from..@fixes.size { not is_stray_run(@fixes, from, to) }
  }

  (before, first) = (@fixes[from - 1], @fixes[from])
  var end = from, nearest = F64.infinity(), stuck_count = 0
  for at in from + 1..@fixes.size {
    invariant every seen in from..at - 1 { not are_long_apart(first, @fixes[seen]) }
    invariant stuck_count == @stuck[from..at - 1].count(mark => mark)
    invariant if end == from {
      nearest == F64.infinity()
        and every tried in from..at { not is_stray_run(@fixes, from, tried) }
    } else {
      is_stray_run(@fixes, from, end)
    }

    if @stuck[at - 1] { stuck_count += 1 }
    prove if stuck_count > 1 {
      every to in at..@fixes.size { holds_two(@stuck, from, to) }
    }

    if nearest == 0.0 or stuck_count > 1 or are_long_apart(first, @fixes[at - 1]) { break }
    if is_leap(before, @fixes[at]) or not is_leap(@fixes[at - 1], @fixes[at]) { continue }
    gap = seconds_needed(before, @fixes[at])
    if end == from or gap < nearest {
      end = at
      nearest = gap
    }
  }

  end
}

spec fn is_between_leaps(fixes: [Fix], from: Int, to: Int) -> Bool {
  0 <= from <= to <= fixes.size
    and (from == 0 or from == fixes.size or is_leap(fixes[from - 1], fixes[from]))
    and (to == 0 or to == fixes.size or is_leap(fixes[to - 1], fixes[to]))
    and every at in from + 1..to { not is_leap(fixes[at - 1], fixes[at]) }
}

// Leaves out what comes before the first long stretch with no leap, if it's short, and likewise
// what comes after the last one.
fn without_stray_ends(take left: MarkedTrack) -> List<Fix> {
  claim if has_no_leap((old left).fixes) { identical(result, (old left).fixes) }
  claim loses_only_stray_ends((old left).fixes, (old left).stuck, result)

  (start, end) = left.between_stray_ends()
  var fixes = take left.fixes
  fixes.truncate(end)
  fixes.remove_range(0, start)
  fixes
}

fn MarkedTrack.between_stray_ends(self) -> (Size, Size) {
  claim result is (start, end)
    and 0 <= start <= end <= @fixes.size
    and is_trimmed_to(@fixes[start..end], @fixes, @stuck, start, end)

  size = @fixes.size
  bounds = [0] + leaps(@fixes) + [size]
  stretches = List.filled_by(bounds.size - 1, at => (bounds[at], bounds[at + 1]))
  walks = stretches.filter(((from, to)) => spans_over_2_minutes(@fixes[from..to]))

  prove every (from, to) in walks {
    is_between_leaps(@fixes, from, to) and is_long_walk(@fixes, from, to)
  }

  (some((start, _)), some((_, end))) = (walks.first(), walks.last()) else return (0, size)
  first = if @is_surely_short(0, start) { start } else { 0 }
  (first, if @is_surely_short(end, size) { end } else { size })
}

fn spans_over_2_minutes(run: [Fix]) -> Bool {
  run.first_where(fix => fix.time is not none) is some(first)
    and run.any(fix => are_long_apart(first, fix))
}

// A run that begins or ends with no time, or whose clock is stuck, may have lasted for hours.
fn MarkedTrack.is_surely_short(self, from: Size, to: Size) -> Bool {
  claim result == (is_short_run(@fixes, from, to) and not holds_two(@stuck, from, to))

  run = @fixes[from..to]
  run.first()?.time is not none
    and run.last()?.time is not none
    and not spans_over_2_minutes(run)
    and @stuck[from..to].count(mark => mark) <= 1
}
