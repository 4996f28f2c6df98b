// Everything that a card says about one hike.
import ./landmarks { Landmark, Passing }
import ./profile { Profile }
import ./sections { Section, Threshold, Totals }
import ./timing { LoopTimes, Times }

// The turnaround moves at most this many centimeters to a landmark, and never to one that's this
// near the start.
const max_turnaround_move = 50_000
const start_zone = 50_000

// A passing counts for the turnaround if it's at most this many meters farther from its landmark
// than the nearest one is.
const max_extra_distance = 20.0

// `times` has an entry for each point of the profile, and `furthest_turn` is the last of those
// points that leaves time to walk back. `half_day` is in minutes. Only a loop has `loop_times`.
pub type Hike {
  pub readonly title: Text,
  pub readonly profile: Profile,
  pub readonly threshold: Threshold,
  pub readonly sections: List<Section>,
  pub readonly totals: Totals,
  pub readonly times: List<Times>,
  pub readonly loop_times: LoopTimes?,
  pub readonly passings: List<Passing>,
  pub readonly half_day: Size,
  pub readonly furthest_turn: Size,
}
  claim sections.covers(@sections, @profile.heights.size - 1)
  claim @totals.ascent - @totals.descent
    == sections.whole_meters(@profile.heights[@profile.heights.size - 1])
      - sections.whole_meters(@profile.heights[0])
  claim every section in @sections {
    sections.is_named_right(section, @profile.heights, @threshold)
      and sections.hides_nothing(section, @profile.heights, @threshold)
  }
  claim sections.is_level_only_at_ends(@sections)
  claim sections.counts_no_bumps(@totals, @sections, @profile.heights, @threshold)
  claim @furthest_turn < @times.size and @times.size == @profile.heights.size
  claim @times[@furthest_turn].out + @times[@furthest_turn].back <= @half_day
  claim every at in @furthest_turn + 1..@times.size { @times[at].out + @times[at].back > @half_day }
  claim every at, times in @times {
    timing.is_rounded_up(times.out, timing.time_out(@profile.heights, @profile.step, at))
      and timing.is_rounded_up(times.back, timing.time_back(@profile.heights, @profile.step, at))
  }

  // Nobody is caught out by the rounding.
  claim @has_time_to_retrace(@furthest_turn)

  claim (@loop_times is not none) == @profile.is_round_trip()
  claim if @loop_times is some(around) {
    around.are_right_for(@profile.heights, @profile.step, @profile.gap_centimeters())
  }

  // Wherever a label stands, its rounded times never contradict "Quicker to walk on".
  claim if @loop_times is some(around) {
    every at, times in @times {
      if around.says_walk_on(at) {
        around.on[at] <= times.back
      } else {
        times.back <= around.on[at]
      }
    }
  }

pub fn Hike.new(
  take title: Text,
  take profile: Profile,
  places: [Landmark],
  threshold: Threshold,
  half_day: Size,
) -> Hike {
  claim result.threshold == threshold and result.half_day == half_day
  claim identical(result.profile, old profile)

  parts = sections.split(profile.heights, threshold)
  totals = sections.totals(profile.heights, parts)
  proof sections.bumps_add_little(profile.heights, parts, threshold, parts.size)
  times = timing.timetable(profile.heights, profile.step)
  loop_times: LoopTimes? = if profile.is_round_trip() {
    timing.loop_times(profile.heights, profile.step, profile.gap_centimeters())
  } else {
    none
  }

  furthest_turn = timing.turnaround(times, half_day)
  passings = landmarks.along(profile, places)
  Hike {
    title,
    profile,
    threshold,
    sections: parts,
    totals,
    times,
    loop_times,
    passings,
    half_day,
    furthest_turn,
  }
}

// The centimeters from the start to a point.
pub fn Hike.distance_to(self, point: Size) -> Size { point * @profile.step }

pub fn Hike.meters_at(self, point: Size) -> Int { sections.whole_meters(@profile.heights[point]) }

pub fn Hike.passes(self, landmark: Landmark) -> Bool {
  @passings.any(passing => passing.landmark.is_same_as(landmark))
}

// The times to the far end and back.
pub fn Hike.full_times(self) -> Times { @times[@profile.last()] }

// The point of a loop from which it's quicker to walk on, if it has one.
pub fn Hike.quicker_from(self) -> Size? { (try @loop_times).quicker_from }

// The milliseconds to walk straight from the end to the start, which may be far below or above it.
spec fn Hike.time_across_gap(self) -> Int {
  run = @profile.gap_centimeters()
  timing.leg_time(run, @profile.heights[0] - @profile.heights[@profile.last()])
}

// Before any rounding, the walk to this point and back by the same path fits in the half day.
pub spec fn Hike.has_time_to_retrace(self, point: Int) -> Bool {
  timing.time_out(@profile.heights, @profile.step, point)
      + timing.time_back(@profile.heights, @profile.step, point)
    <= @half_day * 60_000
}

// Before any rounding, the walk to the end and across a gap of 100 m at most fits in these minutes.
pub spec fn Hike.goes_around_in(self, minutes: Int) -> Bool {
  last = @profile.heights.size - 1
  @profile.positions[0].distance_to(@profile.positions[last]) <= 100.0
    and timing.time_out(@profile.heights, @profile.step, last) + @time_across_gap()
      <= minutes * 60_000
}

// Goes by the rounded time, so that the numbers on the card agree.
pub fn Hike.has_time_for_round_trip(self) -> Bool {
  claim if result {
    @goes_around_in(@half_day) and @full_times().out <= @half_day
  }

  // A round trip is only refused if it doesn't fit in the half day's whole steps of 5 minutes.
  claim result == @goes_around_in(@half_day / 5 * 5)

  proof timing.out_and_on_add_up(@profile.heights, @profile.step, @profile.gap_centimeters(), 0)
  @loop_times is some(around) and around.round_trip() <= @half_day
}

// The centimeters along the route between a point and the furthest turn.
spec fn Hike.way_from_furthest_turn(self, point: Int) -> Int {
  (point - @furthest_turn).abs() * @profile.step
}

// The meters along the ground between the route at a passing and its landmark.
fn Hike.meters_off(self, passing: Passing) -> F64 {
  @profile.distance_around(passing.point, passing.landmark.position)
}

// This passing isn't over 20 m farther from its landmark than another is.
spec fn Hike.is_among_nearest(self, passing: Passing) -> Bool {
  every other in @passings {
    if other.landmark.is_same_as(passing.landmark) {
      @meters_off(passing) - @meters_off(other) <= 20.0
    }
  }
}

// The route comes little nearer to the landmark than here. It's near enough to the furthest turn,
// on either side, and not too near the start. Its times on the card fit the half day.
spec fn Hike.suits_turnaround(self, passing: Passing) -> Bool {
  point = passing.point
  point < @times.size
    and @is_among_nearest(passing)
    and @way_from_furthest_turn(point) <= 50_000
    and point * @profile.step > 50_000
    and @times[point].out + @times[point].back <= @half_day
}

// No passing that suits is nearer than this one, and none that's as near is printed before it.
spec fn Hike.is_best_turnaround(self, chosen: Int) -> Bool {
  0 <= chosen < @passings.size
    and @suits_turnaround(@passings[chosen])
    and every at, other in @passings {
      way = @way_from_furthest_turn(@passings[chosen].point)
      other_way = @way_from_furthest_turn(other.point)
      if @suits_turnaround(other) { way < other_way or (way == other_way and chosen <= at) }
    }
}

// There's time to set out, but not for the whole way and back or the whole round trip.
pub spec fn Hike.has_to_turn_around(self) -> Bool {
  full = @times[@times.size - 1]
  @furthest_turn > 0 and full.out + full.back > @half_day and not @has_time_for_round_trip()
}

// There's time to walk back from every point up to the furthest turn.
proof fn nearer_turns_fit(hike: Hike) {
  claim every at in 0..=hike.furthest_turn {
    hike.times[at].out + hike.times[at].back <= hike.half_day
  } by {
    timing.further_takes_longer(hike.profile.heights, hike.profile.step, at, hike.furthest_turn)
  }
}

// If the route comes much nearer to the landmark at another passing, a guest would walk on to that.
fn Hike.reaches_landmark(self, passing: Passing) -> Bool {
  claim result == @is_among_nearest(passing)

  @passings.all(other => {
    not other.landmark.is_same_as(passing.landmark)
      or @meters_off(passing) - @meters_off(other) <= max_extra_distance
  })
}

// The landmark to turn around at, if the advice is to turn around and one is near enough. One past
// the furthest turn never counts, however near it is, since a guest would be home late from it.
pub fn Hike.turnaround_landmark(self) -> Passing? {
  claim (result is not none)
    == (@has_to_turn_around() and @passings.any(passing => @suits_turnaround(passing)))
  claim if result is some(chosen) {
    any at, passing in @passings { identical(passing, chosen) and @is_best_turnaround(at) }
  }

  // A guest who's sent to a landmark is as near to it as the route gets, to within 20 m.
  claim if result is some(chosen) { @is_among_nearest(chosen) }

  if @has_time_for_round_trip() or @furthest_turn == @profile.last() { return none }

  best = try @passings.find_max_by(passing => (@can_turn_at(passing), passing.point))
  if @can_turn_at(@passings[best]) { @passings[best] } else { none }
}

fn Hike.can_turn_at(self, passing: Passing) -> Bool {
  claim result == @suits_turnaround(passing)

  proof nearer_turns_fit(self)
  distance = @distance_to(passing.point)
  distance > start_zone
    and 0 <= @distance_to(@furthest_turn) - distance <= max_turnaround_move
    and @reaches_landmark(passing)
}

// The point where a guest is told to turn around.
pub fn Hike.turnaround(self) -> Size {
  claim if @turnaround_landmark() is some(chosen) { result == chosen.point }
  claim if @turnaround_landmark() is none { result == @furthest_turn }
  claim @way_from_furthest_turn(result) <= 50_000
  claim result == @furthest_turn or @passings.any(passing => passing.point == result)

  // Wherever it has moved, a guest who turns there is home in time, with or without the rounding.
  claim result < @times.size and @times[result].out + @times[result].back <= @half_day
  claim @has_time_to_retrace(result)

  @turnaround_landmark()?.point else @furthest_turn
}
