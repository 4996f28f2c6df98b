// Everything that a card says about one hike.
import ./landmarks { Landmark, Passing }
import ./profile { Profile }
import ./sections { Section, Threshold, Totals }
import ./timing { Times }

// A hike that ends this many meters from its start, or fewer, is a round trip.
const round_trip_gap = 100.0

// `times` has an entry for each point of the profile, and `turnaround` is one of those points.
// `half_day` is in minutes.
pub type Hike {
  pub readonly title: Text,
  pub readonly profile: Profile,
  pub readonly threshold: Threshold,
  pub readonly sections: List<Section>,
  pub readonly totals: Totals,
  pub readonly times: List<Times>,
  pub readonly passings: List<Passing>,
  pub readonly half_day: Size,
  pub readonly turnaround: Size,
}
  claim sections.covers(@sections, @profile.heights.size - 1)
  claim @totals.ascent - @totals.descent
    == sections.whole_meters(@profile.heights[@profile.heights.size - 1])
      - sections.whole_meters(@profile.heights[0])
  claim every section in @sections {
    sections.is_named_right(section, @profile.heights, @threshold)
      and sections.hides_nothing(section, @profile.heights, @threshold)
  }
  claim sections.is_level_only_at_ends(@sections)
  claim sections.counts_no_bumps(@totals, @sections, @profile.heights, @threshold)
  claim @turnaround < @times.size and @times.size == @profile.heights.size
  claim @times[@turnaround].out + @times[@turnaround].back <= @half_day

pub fn Hike.new(
  take title: Text,
  take profile: Profile,
  places: [Landmark],
  threshold: Threshold,
  half_day: Size,
) -> Hike {
  claim result.threshold == threshold and result.half_day == half_day

  // Nobody is caught out: before any rounding, the walk to the mark and back fits in the half day.
  claim timing.time_out(result.profile.heights, result.profile.step, result.turnaround)
      + timing.time_back(result.profile.heights, result.profile.step, result.turnaround)
    <= half_day * 60_000

  parts = sections.split(profile.heights, threshold)
  totals = sections.totals(profile.heights, parts)
  proof sections.bumps_add_little(profile.heights, parts, threshold, parts.size)
  times = timing.timetable(profile.heights, profile.step)
  turnaround = timing.turnaround(times, half_day)
  passings = landmarks.along(profile, places)
  Hike { title, profile, threshold, sections: parts, totals, times, passings, half_day, turnaround }
}

// The centimeters from the start to a point.
pub fn Hike.distance_to(self, point: Size) -> Size { point * @profile.step }

pub fn Hike.meters_at(self, point: Size) -> Int { sections.whole_meters(@profile.heights[point]) }

pub fn Hike.passes(self, landmark: Landmark) -> Bool {
  @passings.any(passing => passing.landmark.is_same_as(landmark))
}

// The times to the far end and back.
pub fn Hike.full_times(self) -> Times { @times[@profile.last()] }

pub fn Hike.is_round_trip(self) -> Bool {
  @profile.positions[0].distance_to(@profile.positions[@profile.last()]) <= round_trip_gap
}

// At the end of a round trip, there's nothing to walk back.
pub fn Hike.fits_half_day(self) -> Bool {
  @turnaround == @profile.last() or (@is_round_trip() and @full_times().out <= @half_day)
}
