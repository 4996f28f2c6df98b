// Finds the fixes whose clock is stuck. A walk among them can look like a glitch, since it takes no
// time and its long steps are leaps. So a run that holds two of them is never a stray.
//
// There are two signs of it, and each finds what the other misses:
// - Many fixes in a row have one time, though the clock may run before and after them.
// - The whole recording has one time, though it may be a loop of too few fixes to make such a row.
part of strays

// Up to this many fixes in a row may have the same time while the clock runs.
const max_same_time = 10

spec fn has_one_time(fixes: [Fix]) -> Bool {
  every one in fixes {
    every other in fixes {
      one.time is none or other.time is none or one.time == other.time
    }
  }
}

// These are more than 10 fixes in a row that have the same time.
spec fn is_stuck_stretch(fixes: [Fix], from: Int, to: Int) -> Bool {
  0 <= from
    and from + 10 < to <= fixes.size
    and fixes[from].time is not none
    and every at in from..to { fixes[at].time == fixes[from].time }
}

spec fn is_in_stuck_stretch(fixes: [Fix], at: Int) -> Bool {
  any from in 0..=at {
    any to in at + 1..=fixes.size { is_stuck_stretch(fixes, from, to) }
  }
}

spec fn stuck_marks(fixes: [Fix]) -> [Bool] {
  range_list(0, fixes.size).map(at => has_one_time(fixes) or is_in_stuck_stretch(fixes, at))
}

spec fn holds_two(stuck: [Bool], from: Int, to: Int) -> Bool {
  0 <= from < to <= stuck.size and stuck[from..to].count(mark => mark) >= 2
}

// Fixes, and whether the clock was stuck at each. That's judged once, on the whole recording, since
// it can't be told after some of a fix's neighbors have gone as strays.
type MarkedTrack { fixes: List<Fix> = [], stuck: List<Bool> = [] }
  claim @stuck.size == @fixes.size

fn MarkedTrack.of(take fixes: List<Fix>) -> MarkedTrack {
  claim identical(result.fixes, old fixes) and result.stuck == stuck_marks(result.fixes)

  is_all_stuck = clock_never_moves(fixes)
  stuck = List.filled_by(fixes.size, at => is_all_stuck or shares_time_with_many(fixes, at))
  MarkedTrack { fixes, stuck }
}

fn MarkedTrack.push_from(edit self, other: MarkedTrack, at: Size) {
  require at < other.fixes.size

  @fixes.push(other.fixes[at])
  @stuck.push(other.stuck[at])
}

fn shares_time_with_many(fixes: [Fix], at: Size) -> Bool {
  claim result == is_in_stuck_stretch(fixes, at)

  time = fixes[at].time else return false
  var from = at, to = at + 1
  while to - from <= max_same_time {
    if from > 0 and fixes[from - 1].time == time {
      from -= 1
    } else if to < fixes.size and fixes[to].time == time {
      to += 1
    } else {
      return false
    }
  }

  prove is_stuck_stretch(fixes, from, to)
  true
}

fn clock_never_moves(fixes: [Fix]) -> Bool {
  claim result == has_one_time(fixes)

  first = fixes.first_where(fix => fix.time is not none)?.time
  fixes.all(fix => fix.time is none or fix.time == first)
}
