// The words and numbers that the cards and the printed summaries share.
import ./hike { Hike }
import ./timing { LoopTimes, Times }

pub fn kilometers(centimeters: Size) -> Text {
  tenths = (centimeters + 5000) / 10_000
  "{tenths / 10}.{tenths % 10} km"
}

pub fn duration(minutes: Size) -> Text {
  match (minutes / 60, minutes % 60) {
    (0, _) => "{minutes} min"
    (hours, 0) => "{hours} h"
    (hours, rest) => "{hours} h {rest.zero_pad(2)}"
  }
}

pub fn both_ways(times: Times) -> Text { "{duration(times.out)} out, {duration(times.back)} back" }

// The times out and back, and on a loop the time on.
pub fn times_at(hike: Hike, point: Size) -> Text {
  both = both_ways(hike.times[point])
  if hike.loop_times is some(around) { "{both}, {duration(around.on[point])} on" } else { both }
}

pub fn round_trip(around: LoopTimes) -> Text {
  "Round trip: {duration(around.round_trip())}, or {duration(around.in_reverse)} in reverse"
}

pub fn quicker_from(hike: Hike, point: Size) -> Text {
  "Quicker to walk on from {kilometers(hike.distance_to(point))}"
}

fn turnaround_place(hike: Hike, fit_name: fn(Str) -> Text) -> Text {
  distance = hike.distance_to(hike.turnaround())
  if hike.turnaround_landmark() is some(passing) {
    landmark = passing.landmark
    return "{fit_name(landmark.name)} ({landmark.kind.name}), {kilometers(distance)}"
  }

  // Rounded down, so that a guest who goes by the distance doesn't pass the mark.
  kilometers(distance / 10_000 * 10_000)
}

// `fit_name` may shorten the name of the landmark to turn around at.
pub fn half_day_advice(hike: Hike, fit_name: fn(Str) -> Text) -> Text {
  spec full = hike.full_times()
  claim result.ends_with("there's time for the whole round trip.") == hike.has_time_for_round_trip()
  claim result.ends_with("there's time for the whole way and back.")
    == (full.out + full.back <= hike.half_day and not hike.has_time_for_round_trip())

  // Neither promise leaves a guest out after the half day.
  claim if result.ends_with("round trip.") { hike.goes_around_in(hike.half_day) }
  claim if result.ends_with("and back.") { hike.has_time_to_retrace(hike.profile.last()) }

  // However its name is fitted, the place has the times that the turnaround mark has.
  claim if hike.has_to_turn_around() {
    result.ends_with(", {both_ways(hike.times[hike.turnaround()])}.")
  }

  opening = "Half day ({duration(hike.half_day)})"
  match hike.advice() {
    :whole_round_trip(_) => "{opening}: there's time for the whole round trip."
    :whole_way_and_back => "{opening}: there's time for the whole way and back."
    :no_time => "{opening}: there's no time to set out."
    :turn_around => {
      times = hike.times[hike.turnaround()]

      // So this advice can't end as "the whole way and back." does.
      prove not duration(times.back).ends_with("d")
      "{opening}: turn around at {turnaround_place(hike, fit_name)}, {both_ways(times)}."
    }
  }
}

expect [0, 55, 60, 125].map(minutes => duration(minutes)) == ["0 min", "55 min", "1 h", "2 h 05"]
expect [4999, 5000, 1_295_000].map(length => kilometers(length)) == ["0.0 km", "0.1 km", "13.0 km"]
