// Splits a route into climbs and descents, ignoring bumps below the noise threshold.

// Centimeters above sea level. All dry land is within this range.
pub type Height = Int where -50_000 <= it <= 900_000

// The smallest change of height that counts as a climb or a descent, in meters.
pub type Threshold = Int where 1 <= it <= 9_500

pub type Trend = climb | descent | level

// A stretch of the route. `first` and `last` are indexes into its heights.
pub data Section { first: Size, last: Size, trend: Trend }

// In whole meters.
pub data Totals { ascent: Int, descent: Int }

pub fn whole_meters(height: Height) -> Int {
  claim result * 100 - 50 <= height < result * 100 + 50

  (height + 50).floor_div(100)
}

pub spec fn meters_gained(section: Section, heights: [Height]) -> Int {
  (some(start), some(end)) = (heights.get(section.first), heights.get(section.last)) else return 0
  (end + 50).floor_div(100) - (start + 50).floor_div(100)
}

// The height that's gained, in whole meters. Rounding the ends, and not their difference, is what
// makes the sections add up.
pub fn Section.change(self, heights: [Height]) -> Int {
  claim result == meters_gained(self, heights)

  whole_meters(heights[@last]) - whole_meters(heights[@first])
}

// The sections run from the first height to `end`, with no gap or overlap.
pub spec fn covers(sections: [Section], end: Int) -> Bool {
  sections.size > 0
    and sections[0].first == 0
    and sections[sections.size - 1].last == end
    and (every section in sections { section.first < section.last <= end })
    and (every i in 1..sections.size { sections[i].first == sections[i - 1].last })
}

// A climb gains at least the threshold, a descent loses at least that, and a level stretch does
// neither.
pub spec fn is_named_right(section: Section, heights: [Height], threshold: Int) -> Bool {
  gain = heights[section.last] - heights[section.first]
  match section.trend {
    :climb => gain >= threshold * 100
    :descent => -gain >= threshold * 100
    :level => -threshold * 100 < gain < threshold * 100
  }
}

// Nowhere between `first` and `last` does the route rise by `noise`, over any distance.
pub spec fn never_rises(heights: [Height], first: Int, last: Int, noise: Int) -> Bool {
  every a in first..=last {
    every b in a..=last { heights[b] - heights[a] < noise }
  }
}

pub spec fn never_falls(heights: [Height], first: Int, last: Int, noise: Int) -> Bool {
  every a in first..=last {
    every b in a..=last { heights[a] - heights[b] < noise }
  }
}

// Only a climb holds a rise as large as the threshold, and only a descent holds such a fall.
pub spec fn hides_nothing(section: Section, heights: [Height], threshold: Int) -> Bool {
  (section.trend == :climb or never_rises(heights, section.first, section.last, threshold * 100))
    and (section.trend == :descent
      or never_falls(heights, section.first, section.last, threshold * 100))
}

// A level section's net change goes in the totals, so one on the way would let bumps add up.
pub spec fn is_level_only_at_ends(sections: [Section]) -> Bool {
  every at in 1..sections.size - 1 { sections[at].trend != :level }
}

// The whole meters that the sections with this trend gain, all told.
pub spec fn change_in(sections: [Section], trend: Trend, heights: [Height]) -> Int {
  sections.sum(section => if section.trend == trend { meters_gained(section, heights) } else { 0 })
}

// The totals hold every climb and descent in full. However many bumps there are, all that they add
// is up to one threshold at each end.
pub spec fn counts_no_bumps(
  totals: Totals,
  sections: [Section],
  heights: [Height],
  threshold: Int,
) -> Bool {
  0 <= totals.ascent - change_in(sections, :climb, heights) <= 2 * threshold
    and 0 <= totals.descent + change_in(sections, :descent, heights) <= 2 * threshold
}

// Measures a height in the direction of travel, so that one search serves climbs and descents.
fn progress(height: Height, is_uphill: Bool) -> Int {
  if is_uphill { height } else { -height }
}

spec fn never_turns_back(
  heights: [Height],
  first: Int,
  last: Int,
  is_uphill: Bool,
  noise: Int,
) -> Bool {
  if is_uphill {
    never_falls(heights, first, last, noise)
  } else {
    never_rises(heights, first, last, noise)
  }
}

// The route gains `noise` in this direction before it's ever behind where it was at `first`.
spec fn sets_off(heights: [Height], first: Int, is_uphill: Bool, noise: Int) -> Bool {
  any to in first + 1..heights.size {
    progress(heights[to], is_uphill) - progress(heights[first], is_uphill) >= noise
      and every seen in first..to {
        progress(heights[seen], is_uphill) >= progress(heights[first], is_uphill)
      }
  }
}

// From `first`, the route either sets off up or down, or else is level to its end.
spec fn is_turning_point(heights: [Height], first: Int, noise: Int) -> Bool {
  sets_off(heights, first, true, noise)
    or sets_off(heights, first, false, noise)
    or (never_rises(heights, first, heights.size - 1, noise)
      and never_falls(heights, first, heights.size - 1, noise))
}

// A rise or a fall that's too large to be noise.
data Swing { from: Size, to: Size, is_uphill: Bool }

// Finds the earliest swing of `noise` centimeters, from `first` on.
fn next_swing(heights: [Height], first: Size, noise: Size) -> Swing? {
  proved require first < heights.size and noise > 0
  claim match result {
    none => never_rises(heights, first, heights.size - 1, noise)
      and never_falls(heights, first, heights.size - 1, noise)
    some(swing) => first <= swing.from < swing.to < heights.size
      and progress(heights[swing.to], swing.is_uphill)
          - progress(heights[swing.from], swing.is_uphill)
        >= noise
      and (every a in first..swing.to {
        every b in first..swing.to { heights[a] - heights[b] < noise }
      })
  }

  claim if result is some(swing) { sets_off(heights, swing.from, swing.is_uphill, noise) }

  var lowest = first, highest = first
  for at in first + 1..heights.size {
    invariant every seen in first..at { heights[lowest] <= heights[seen] <= heights[highest] }

    if heights[at] - heights[lowest] >= noise {
      return Swing { from: lowest, to: at, is_uphill: true }
    }

    if heights[highest] - heights[at] >= noise {
      return Swing { from: highest, to: at, is_uphill: false }
    }

    if heights[at] < heights[lowest] { lowest = at }
    if heights[at] > heights[highest] { highest = at }
  }

  none
}

// Follows a swing until the route turns back by `noise`, and returns the furthest point that it
// reached. If it never turns back, a small dip at the very end is included, as long as the whole
// stretch from `first` still gains `noise`.
fn follow(heights: [Height], first: Size, swing: Swing, noise: Size) -> Size {
  proved require first < swing.to < heights.size and noise > 0
  proved require never_turns_back(heights, first, swing.to, swing.is_uphill, noise)
  proved require every seen in first..swing.to {
    progress(heights[seen], swing.is_uphill) <= progress(heights[swing.to], swing.is_uphill)
  }

  claim swing.to <= result < heights.size
  claim never_turns_back(heights, first, result, swing.is_uphill, noise)
  claim progress(heights[result], swing.is_uphill) >= min(
    progress(heights[swing.to], swing.is_uphill),
    progress(heights[first], swing.is_uphill) + noise,
  )
  claim is_turning_point(heights, result, noise)

  is_uphill = swing.is_uphill
  var furthest = swing.to
  for at in swing.to + 1..heights.size {
    invariant swing.to <= furthest < at

    // So a setback from `furthest` is the largest that ends here.
    invariant every seen in first..at {
      progress(heights[seen], is_uphill) <= progress(heights[furthest], is_uphill)
    }

    setback = progress(heights[furthest], is_uphill) - progress(heights[at], is_uphill)
    if setback >= noise { return furthest }
    if setback < 0 { furthest = at }
  }

  last = heights.size - 1
  gain = progress(heights[last], is_uphill) - progress(heights[first], is_uphill)
  if gain >= noise { last } else { furthest }
}

fn section_from(heights: [Height], first: Size, threshold: Threshold) -> Section {
  proved require first < heights.size - 1
  claim result.first == first and first < result.last < heights.size
  claim is_named_right(result, heights, threshold)
  claim hides_nothing(result, heights, threshold)
  claim is_turning_point(heights, result.last, threshold * 100)
  claim if is_turning_point(heights, first, threshold * 100) {
    result.trend != :level or result.last == heights.size - 1
  }

  noise = threshold * 100
  swing = next_swing(heights, first, noise)
    else return Section { first, last: heights.size - 1, trend: :level }
  last = follow(heights, first, swing, noise)
  gain = progress(heights[last], swing.is_uphill) - progress(heights[first], swing.is_uphill)

  // A route may start with a dip that its first climb barely gets out of.
  if gain < noise { return Section { first, last: swing.from, trend: :level } }
  Section { first, last, trend: if swing.is_uphill { :climb } else { :descent } }
}

pub fn split(heights: [Height], threshold: Threshold) -> List<Section> {
  require heights.size >= 2
  claim covers(result, heights.size - 1)
  claim every section in result { is_named_right(section, heights, threshold) }
  claim every section in result { hides_nothing(section, heights, threshold) }
  claim is_level_only_at_ends(result)

  var sections = List<Section>(), first: Size = 0
  while first < heights.size - 1 {
    invariant if sections.is_empty() { first == 0 } else { covers(sections, first) }
    invariant sections.is_empty() or is_turning_point(heights, first, threshold * 100)
    invariant every at in 1..sections.size {
      sections[at].trend != :level or sections[at].last == heights.size - 1
    }

    section = section_from(heights, first, threshold)
    sections.push(section)
    first = section.last
  }

  sections
}

pub fn totals(heights: [Height], sections: [Section]) -> Totals {
  proved require covers(sections, heights.size - 1)
  claim result.ascent - result.descent
    == whole_meters(heights[heights.size - 1]) - whole_meters(heights[0])
  claim result.ascent == sections.sum(section => max(meters_gained(section, heights), 0))
  claim result.descent == sections.sum(section => max(-meters_gained(section, heights), 0))

  var ascent = 0, descent = 0
  for at, section in sections {
    invariant ascent - descent
      == whole_meters(heights[if at == 0 { 0 } else { sections[at - 1].last }])
        - whole_meters(heights[0])

    change = section.change(heights)
    if change > 0 { ascent += change } else { descent -= change }
  }

  Totals { ascent, descent }
}

// Bumps add up to one threshold in the first section, and no more until the last.
pub proof fn bumps_add_little(heights: [Height], sections: [Section], threshold: Int, count: Int) {
  require covers(sections, heights.size - 1) and 0 <= count <= sections.size and threshold > 0
  require is_level_only_at_ends(sections)
  require every section in sections { is_named_right(section, heights, threshold) }

  spec done = sections[..count]
  spec most = if count == 0 { 0 } else if count < sections.size { threshold } else { 2 * threshold }
  claim 0
    <= done.sum(section => max(meters_gained(section, heights), 0))
      - change_in(done, :climb, heights)
    <= most
  claim 0
    <= done.sum(section => max(-meters_gained(section, heights), 0))
      + change_in(done, :descent, heights)
    <= most

  if count > 0 { bumps_add_little(heights, sections, threshold, count - 1) }
}
