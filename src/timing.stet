// Estimates walking times from slope, and finds how far a half day reaches.
import ./sections { Height }

const flat_ms_per_centimeter = 9.0  // 4 km/h
const ms_per_minute = 60_000

// Times are given as on a signpost, in steps of this many minutes.
const minutes_step = 5

// Minutes to walk from the start to a place, and from there back to the start.
pub data Times { out: Size, back: Size }

// The milliseconds to walk `run` centimeters while gaining `rise`. This is Tobler's hiking
// function, slowed down to 4 km/h on the flat.
pub fn leg_time(run: Size, rise: Int) -> Size {
  // Tobler's times grow exponentially, and would give a day to a short cliff. So anything above 50%
  // is timed as a zigzag at 50%.
  walked = F64(max(run, 2 * rise.abs()))
  if walked == 0.0 { return 0 }
  slope = F64(rise) / walked
  effort = (3.5 * ((slope + 0.05).abs() - 0.05)).exp()
  ms = (walked * flat_ms_per_centimeter * effort).ceil()
  ms.to_int() else panic("a leg takes less than a million years")
}

// The milliseconds to walk from the start to a point, where points are `step` centimeters apart.
pub spec fn time_out(heights: [Height], step: Size, to: Int) -> Int {
  if to <= 0 or to >= heights.size { return 0 }
  time_out(heights, step, to - 1) + leg_time(step, heights[to] - heights[to - 1])
}

// The milliseconds to walk from a point back to the start.
pub spec fn time_back(heights: [Height], step: Size, from: Int) -> Int {
  if from <= 0 or from >= heights.size { return 0 }
  leg_time(step, heights[from - 1] - heights[from]) + time_back(heights, step, from - 1)
}

pub proof fn further_takes_longer(heights: [Height], step: Size, near: Int, far: Int) {
  require 0 <= near <= far < heights.size
  claim time_out(heights, step, near) <= time_out(heights, step, far)
  claim time_back(heights, step, near) <= time_back(heights, step, far)

  if near < far { further_takes_longer(heights, step, near, far - 1) }
}

// The milliseconds to walk from the first point to the last, with no rounding.
pub fn time_to_end(heights: [Height], step: Size) -> Size {
  claim result == time_out(heights, step, heights.size - 1)

  var ms: Size = 0
  for at in 1..heights.size { ms += leg_time(step, heights[at] - heights[at - 1]) }

  ms
}

// Five minutes are 300,000 ms.
pub spec fn is_rounded_up(minutes: Int, ms: Int) -> Bool {
  minutes % 5 == 0 and ms <= minutes * 60_000 < ms + 300_000
}

fn signpost_minutes(ms: Size) -> Size {
  claim is_rounded_up(result, ms)

  ms.ceil_div(minutes_step * ms_per_minute) * minutes_step
}

// Returns the times for each of the points, which are `step` centimeters apart.
pub fn timetable(heights: [Height], step: Size) -> List<Times> {
  require heights.size > 0
  claim result.size == heights.size and result[0] == Times { out: 0, back: 0 }
  claim every at, times in result {
    is_rounded_up(times.out, time_out(heights, step, at))
      and is_rounded_up(times.back, time_back(heights, step, at))
  }

  var table: List<Times> = [Times { out: 0, back: 0 }]
  var out_ms: Size = 0, back_ms: Size = 0
  for at in 1..heights.size {
    invariant table.size == at and table[0] == Times { out: 0, back: 0 }
    invariant out_ms == time_out(heights, step, at - 1)
    invariant back_ms == time_back(heights, step, at - 1)
    invariant every done, times in table {
      is_rounded_up(times.out, time_out(heights, step, done))
        and is_rounded_up(times.back, time_back(heights, step, done))
    }

    out_ms += leg_time(step, heights[at] - heights[at - 1])
    back_ms += leg_time(step, heights[at - 1] - heights[at])
    table.push(Times { out: signpost_minutes(out_ms), back: signpost_minutes(back_ms) })
  }

  table
}

// `on` has the minutes from each point of a loop to its end, and across the gap to its start.
// `in_reverse` is the minutes from the start across the gap, and then all the way back.
// `quicker_from` is the first point where, before rounding, walking on takes no longer than going
// back.
pub data LoopTimes { on: List<Size>, in_reverse: Size, quicker_from: Size? }

pub fn LoopTimes.round_trip(self) -> Size { @on[0] }

// The milliseconds to walk from a point to the end, and then `gap` centimeters to the start.
pub spec fn time_on(heights: [Height], step: Size, gap: Size, from: Int) -> Int {
  if from < 0 or from >= heights.size { return 0 }
  if from == heights.size - 1 { return leg_time(gap, heights[0] - heights[from]) }
  leg_time(step, heights[from + 1] - heights[from]) + time_on(heights, step, gap, from + 1)
}

pub spec fn LoopTimes.says_walk_on(self, point: Int) -> Bool {
  @quicker_from is some(first) and first <= point
}

pub spec fn LoopTimes.are_right_for(self, heights: [Height], step: Size, gap: Size) -> Bool {
  last = heights.size - 1
  @on.size == heights.size
    and last >= 0
    and is_rounded_up(
      @in_reverse,
      leg_time(gap, heights[last] - heights[0]) + time_back(heights, step, last),
    )
    and (if @quicker_from is some(first) { first <= last })
    and every at, minutes in @on {
      is_rounded_up(minutes, time_on(heights, step, gap, at))
        and @says_walk_on(at) == (time_on(heights, step, gap, at) <= time_back(heights, step, at))
    }
}

// The time out to any point and the time on from it add up to the whole round trip.
pub proof fn out_and_on_add_up(heights: [Height], step: Size, gap: Size, at: Int) {
  require 0 <= at < heights.size
  claim time_out(heights, step, at) + time_on(heights, step, gap, at)
    == time_out(heights, step, heights.size - 1)
      + leg_time(gap, heights[0] - heights[heights.size - 1])

  if at < heights.size - 1 { out_and_on_add_up(heights, step, gap, at + 1) }
}

// The gap is one straight slope of `gap` centimeters, as the end may be far below or above the
// start.
pub fn loop_times(heights: [Height], step: Size, gap: Size) -> LoopTimes {
  require heights.size > 0
  claim result.are_right_for(heights, step, gap)

  proof out_and_on_add_up(heights, step, gap, 0)
  gap_rise = heights[0] - heights[heights.size - 1]
  var on_ms: Size = time_to_end(heights, step) + leg_time(gap, gap_rise)
  var back_ms: Size = 0, on = List<Size>(), quicker_from: Size? = none
  for at in 0..heights.size {
    invariant on.size == at
    invariant on_ms == time_on(heights, step, gap, max(at - 1, 0))
    invariant back_ms == time_back(heights, step, at - 1)
    invariant if quicker_from is some(first) { first < at and on_ms <= back_ms }
    invariant every done, minutes in on {
      is_rounded_up(minutes, time_on(heights, step, gap, done))
        and (quicker_from is some(first) and first <= done)
          == (time_on(heights, step, gap, done) <= time_back(heights, step, done))
    }

    if at > 0 {
      on_ms -= leg_time(step, heights[at] - heights[at - 1])
      back_ms += leg_time(step, heights[at - 1] - heights[at])
    }

    on.push(signpost_minutes(on_ms))
    if quicker_from is none and on_ms <= back_ms { quicker_from = at }
  }

  LoopTimes { on, in_reverse: signpost_minutes(leg_time(gap, -gap_rise) + back_ms), quicker_from }
}

// Returns the furthest point that leaves time to walk back within `half_day` minutes. It goes by
// the rounded times, so that the numbers on the card add up too.
pub fn furthest_turn(table: [Times], half_day: Size) -> Size {
  proved require table.size > 0 and table[0] == Times { out: 0, back: 0 }
  claim result < table.size and table[result].out + table[result].back <= half_day
  claim every at in result + 1..table.size { table[at].out + table[at].back > half_day }

  table.find_last_where(times => times.out + times.back <= half_day)
    else panic("staying at the start takes no time")
}
