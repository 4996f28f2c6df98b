// What a guest has time for in a half day, and where to turn around.
part of hike

// The turnaround moves at most this many centimeters to a landmark, and never to one that's this
// near the start.
const max_turnaround_move = 50_000
const start_zone = 50_000

// A passing counts for the turnaround if it's at most this many meters farther from its landmark
// than the nearest one is.
const max_extra_distance = 20.0

// The milliseconds to walk straight from the end to the start, which may be far below or above it.
spec fn Hike.time_across_gap(self) -> Int {
  run = @profile.gap_centimeters()
  timing.leg_time(run, @profile.heights[0] - @profile.heights[@profile.last()])
}

// Before any rounding, the walk to this point and back by the same path fits in the half day.
pub spec fn Hike.has_time_to_retrace(self, point: Int) -> Bool {
  timing.time_out(@profile.heights, @profile.step, point)
      + timing.time_back(@profile.heights, @profile.step, point)
    <= @half_day * 60_000
}

// Before any rounding, the walk to the end and across a gap of 100 m at most fits in these minutes.
pub spec fn Hike.goes_around_in(self, minutes: Int) -> Bool {
  last = @profile.heights.size - 1
  @profile.positions[0].distance_to(@profile.positions[last]) <= 100.0
    and timing.time_out(@profile.heights, @profile.step, last) + @time_across_gap()
      <= minutes * 60_000
}

// Goes by the rounded time, so that the numbers on the card agree.
pub fn Hike.has_time_for_round_trip(self) -> Bool {
  claim if result {
    @goes_around_in(@half_day) and @full_times().out <= @half_day
  }

  // A round trip is only refused if it doesn't fit in the half day's whole steps of 5 minutes.
  claim result == @goes_around_in(@half_day / 5 * 5)

  proof timing.out_and_on_add_up(@profile.heights, @profile.step, @profile.gap_centimeters(), 0)
  @loop_times is some(around) and around.round_trip() <= @half_day
}

// There's time to set out, but not for the whole way and back or the whole round trip.
pub spec fn Hike.has_to_turn_around(self) -> Bool {
  full = @times[@times.size - 1]
  @furthest_turn > 0 and full.out + full.back > @half_day and not @has_time_for_round_trip()
}

// What a guest is told about the half day.
pub type Advice = whole_round_trip(minutes: Size) | whole_way_and_back | turn_around | no_time

// The text, the card's heading and its half-day mark all go by this.
pub fn Hike.advice(self) -> Advice {
  spec full = @full_times()
  claim (result is :whole_round_trip(_)) == @has_time_for_round_trip()
  claim (result is :whole_way_and_back)
    == (full.out + full.back <= @half_day and not @has_time_for_round_trip())
  claim (result is :turn_around) == @has_to_turn_around()

  if @loop_times is some(around) and @has_time_for_round_trip() {
    :whole_round_trip(around.round_trip())
  } else if @furthest_turn == @profile.last() {
    :whole_way_and_back
  } else if @furthest_turn > 0 {
    :turn_around
  } else {
    :no_time
  }
}

// The centimeters along the route between a point and the furthest turn.
spec fn Hike.way_from_furthest_turn(self, point: Int) -> Int {
  (point - @furthest_turn).abs() * @profile.step
}

// The meters along the ground between the route at a passing and its landmark.
fn Hike.meters_off(self, passing: Passing) -> F64 {
  @profile.distance_around(passing.point, passing.landmark.position)
}

// This passing isn't over 20 m farther from its landmark than another is.
spec fn Hike.is_among_nearest(self, passing: Passing) -> Bool {
  every other in @passings {
    if other.landmark.is_same_as(passing.landmark) {
      @meters_off(passing) - @meters_off(other) <= 20.0
    }
  }
}

// The route comes little nearer to the landmark than here. It's near enough to the furthest turn,
// on either side, and not too near the start. Its times on the card fit the half day.
spec fn Hike.suits_turnaround(self, passing: Passing) -> Bool {
  point = passing.point
  point < @times.size
    and @is_among_nearest(passing)
    and @way_from_furthest_turn(point) <= 50_000
    and point * @profile.step > 50_000
    and @times[point].out + @times[point].back <= @half_day
}

// No passing that suits is nearer than this one, and none that's as near is printed before it.
spec fn Hike.is_best_turnaround(self, chosen: Int) -> Bool {
  0 <= chosen < @passings.size
    and @suits_turnaround(@passings[chosen])
    and every at, other in @passings {
      way = @way_from_furthest_turn(@passings[chosen].point)
      other_way = @way_from_furthest_turn(other.point)
      if @suits_turnaround(other) { way < other_way or (way == other_way and chosen <= at) }
    }
}

// There's time to walk back from every point up to the furthest turn.
proof fn nearer_turns_fit(hike: Hike) {
  claim every at in 0..=hike.furthest_turn {
    hike.times[at].out + hike.times[at].back <= hike.half_day
  } by {
    timing.further_takes_longer(hike.profile.heights, hike.profile.step, at, hike.furthest_turn)
  }
}

// If the route comes much nearer to the landmark at another passing, a guest would walk on to that.
fn Hike.is_nearly_closest_passing(self, passing: Passing) -> Bool {
  claim result == @is_among_nearest(passing)

  @passings.all(other => {
    not other.landmark.is_same_as(passing.landmark)
      or @meters_off(passing) - @meters_off(other) <= max_extra_distance
  })
}

// The landmark to turn around at, if the advice is to turn around and one is near enough. One past
// the furthest turn never counts, however near it is, since a guest would be home late from it.
pub fn Hike.turnaround_landmark(self) -> Passing? {
  claim (result is not none)
    == (@has_to_turn_around() and @passings.any(passing => @suits_turnaround(passing)))
  claim if result is some(chosen) {
    any at, passing in @passings { identical(passing, chosen) and @is_best_turnaround(at) }
  }

  // A guest who's sent to a landmark is as near to it as the route gets, to within 20 m.
  claim if result is some(chosen) { @is_among_nearest(chosen) }

  if @advice() is not :turn_around { return none }

  best = try @passings.find_max_by(passing => (@can_turn_at(passing), passing.point))
  if @can_turn_at(@passings[best]) { @passings[best] } else { none }
}

fn Hike.can_turn_at(self, passing: Passing) -> Bool {
  claim result == @suits_turnaround(passing)

  proof nearer_turns_fit(self)
  distance = @distance_to(passing.point)
  distance > start_zone
    and 0 <= @distance_to(@furthest_turn) - distance <= max_turnaround_move
    and @is_nearly_closest_passing(passing)
}

// The point where a guest is told to turn around.
pub fn Hike.turnaround(self) -> Size {
  claim if @turnaround_landmark() is some(chosen) { result == chosen.point }
  claim if @turnaround_landmark() is none { result == @furthest_turn }
  claim @way_from_furthest_turn(result) <= 50_000
  claim result == @furthest_turn or @passings.any(passing => passing.point == result)

  // Wherever it has moved, a guest who turns there is home in time, with or without the rounding.
  claim result < @times.size and @times[result].out + @times[result].back <= @half_day
  claim @has_time_to_retrace(result)

  @turnaround_landmark()?.point else @furthest_turn
}
