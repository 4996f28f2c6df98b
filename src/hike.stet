// Everything that a card says about one hike.
part advice

import ./landmarks { Landmark, Passing }
import ./profile { Profile }
import ./sections { Section, Threshold, Totals }
import ./timing { LoopTimes, Times }

// `times` has an entry for each point of the profile, and `furthest_turn` is the last of those
// points that leaves time to walk back. `half_day` is in minutes. Only a loop has `loop_times`.
pub type Hike {
  pub readonly title: Text,
  pub readonly profile: Profile,
  pub readonly threshold: Threshold,
  pub readonly sections: List<Section>,
  pub readonly totals: Totals,
  pub readonly times: List<Times>,
  pub readonly loop_times: LoopTimes?,
  pub readonly passings: List<Passing>,
  pub readonly half_day: Size,
  pub readonly furthest_turn: Size,
}
  claim sections.covers(@sections, @profile.heights.size - 1)
  claim @totals.ascent - @totals.descent
    == sections.whole_meters(@profile.heights[@profile.heights.size - 1])
      - sections.whole_meters(@profile.heights[0])
  claim every section in @sections {
    sections.is_named_right(section, @profile.heights, @threshold)
      and sections.hides_nothing(section, @profile.heights, @threshold)
  }
  claim sections.is_level_only_at_ends(@sections)
  claim sections.counts_no_bumps(@totals, @sections, @profile.heights, @threshold)
  claim @furthest_turn < @times.size and @times.size == @profile.heights.size
  claim @times[@furthest_turn].out + @times[@furthest_turn].back <= @half_day
  claim every at in @furthest_turn + 1..@times.size { @times[at].out + @times[at].back > @half_day }
  claim every at, times in @times {
    timing.is_rounded_up(times.out, timing.time_out(@profile.heights, @profile.step, at))
      and timing.is_rounded_up(times.back, timing.time_back(@profile.heights, @profile.step, at))
  }

  // Nobody is caught out by the rounding.
  claim @has_time_to_retrace(@furthest_turn)

  claim (@loop_times is not none) == @profile.is_round_trip()
  claim if @loop_times is some(around) {
    around.are_right_for(@profile.heights, @profile.step, @profile.gap_centimeters())
  }

  // Wherever a label stands, its rounded times never contradict "Quicker to walk on".
  claim if @loop_times is some(around) {
    every at, times in @times {
      if around.says_walk_on(at) {
        around.on[at] <= times.back
      } else {
        times.back <= around.on[at]
      }
    }
  }

pub fn Hike.new(
  take title: Text,
  take profile: Profile,
  places: [Landmark],
  threshold: Threshold,
  half_day: Size,
) -> Hike {
  claim result.threshold == threshold and result.half_day == half_day
  claim identical(result.profile, old profile)

  parts = sections.split(profile.heights, threshold)
  totals = sections.totals(profile.heights, parts)
  proof sections.bumps_add_little(profile.heights, parts, threshold, parts.size)
  times = timing.timetable(profile.heights, profile.step)
  loop_times: LoopTimes? = if profile.is_round_trip() {
    timing.loop_times(profile.heights, profile.step, profile.gap_centimeters())
  } else {
    none
  }

  furthest_turn = timing.furthest_turn(times, half_day)
  passings = landmarks.along(profile, places)
  Hike {
    title,
    profile,
    threshold,
    sections: parts,
    totals,
    times,
    loop_times,
    passings,
    half_day,
    furthest_turn,
  }
}

// The centimeters from the start to a point.
pub fn Hike.distance_to(self, point: Size) -> Size { point * @profile.step }

pub fn Hike.meters_at(self, point: Size) -> Int { sections.whole_meters(@profile.heights[point]) }

pub fn Hike.passes(self, landmark: Landmark) -> Bool {
  @passings.any(passing => passing.landmark.is_same_as(landmark))
}

// The times to the far end and back.
pub fn Hike.full_times(self) -> Times { @times[@profile.last()] }

// The point of a loop from which it's quicker to walk on, if it has one.
pub fn Hike.quicker_from(self) -> Size? { (try @loop_times).quicker_from }
