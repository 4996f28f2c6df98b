// Turns a clean track into evenly spaced points, with the jitter filtered out of their heights.
import ./geo { Position }
import ./sections { Height }
import ./track { Fix }

const point_spacing = 10.0  // meters

// Past this, a route's points are spread further apart. It's many times what a card can show.
const max_legs = 20_000

// A height can only be a spike if it's further than this from the median of the fixes around it.
const spike_centimeters = 1500.0
const spike_window = 5

// Heights are averaged over this many centimeters before and after each point.
const smoothing_reach = 5000

// The points are `step` centimeters apart along the route.
pub data Profile { step: Size, heights: List<Height>, positions: List<Position> }
  where step > 0 and heights.size >= 2 and positions.size == heights.size

// Returns none if the track goes nowhere.
pub fn Profile.of(fixes: [Fix]) -> Profile? {
  claim if result is some(route) { route.is_round_trip() == track.is_round_trip(fixes) }

  length = track.length(fixes)
  if length < point_spacing { return none }

  legs = min(nearest((length / point_spacing).ceil()), max_legs)
  step = nearest(length * 100.0 / F64(legs))
  points = spread_evenly(without_spikes(fixes), legs, length / F64(legs))
  Profile {
    step,
    heights: smoothed(points.map(point => point.height), smoothing_reach / step),
    positions: points.map(point => point.position),
  }
}

pub fn Profile.last(self) -> Size { @heights.size - 1 }

// In centimeters.
pub fn Profile.length(self) -> Size { @last() * @step }

// The meters from a place to the route's nearest spot on either side of a point.
pub fn Profile.distance_around(self, point: Size, place: Position) -> F64 {
  (before, after) = (@positions[max(point - 1, 0)], @positions[min(point + 1, @last())])
  here = @positions[point]
  min(place.distance_to_leg(here, before), place.distance_to_leg(here, after))
}

// The meters in a straight line from the end to the start.
fn Profile.gap(self) -> F64 { @positions[0].distance_to(@positions[@last()]) }

pub fn Profile.gap_centimeters(self) -> Size { nearest((@gap() * 100.0).ceil()) }

pub fn Profile.is_round_trip(self) -> Bool {
  claim result == (@positions[0].distance_to(@positions[@positions.size - 1]) <= 100.0)

  @gap() <= track.round_trip_gap
}

pub fn Profile.lowest(self) -> Height { lowest_of(@heights) }
pub fn Profile.highest(self) -> Height { highest_of(@heights) }

fn lowest_of(heights: [Height]) -> Height { heights.min() else panic("there are heights") }
fn highest_of(heights: [Height]) -> Height { heights.max() else panic("there are heights") }

fn nearest(number: F64) -> Int { number.round().to_int() else panic("a route is finite") }

spec fn is_sheer(from: Fix, to: Fix) -> Bool {
  F64((to.height - from.height).abs()) > from.distance_to(to) * 100.0
}

fn without_spikes(fixes: [Fix]) -> List<Fix> {
  // Ground that's nowhere steeper than 45° keeps all its heights, however its fixes are spaced.
  claim result.size == fixes.size
  claim every at, fix in result { identical(fix.position, fixes[at].position) }
  claim if (every at in 1..fixes.size { not is_sheer(fixes[at - 1], fixes[at]) }) {
    every at, fix in result { fix.height == fixes[at].height }
  }

  if fixes.size < spike_window { return copy fixes }

  List.filled_by(fixes.size, at => {
    (_, window) = window_around(fixes, at, spike_window)
    median = track.median_height(window)

    // Where fixes are far apart, a real summit can stand well above its neighbors.
    spacing = track.length(window) * 100.0 / F64(spike_window - 1)
    offset = F64((fixes[at].height - median).abs())
    stands_out = offset > max(spike_centimeters, spacing) and offset > clearance(fixes, at) * 100.0

    // So does the top of a slope, if few fixes follow it. Only a spike gets there in a jump.
    is_spike = stands_out and has_jump(window, max(spike_centimeters, offset / 2.0))
    Fix { ..fixes[at], height: if is_spike { median } else { fixes[at].height } }
  })
}

// Whether any leg is steeper than 45°, and rises or falls by more than `centimeters`.
fn has_jump(fixes: [Fix], centimeters: F64) -> Bool {
  claim if result {
    any at in 1..fixes.size { is_sheer(fixes[at - 1], fixes[at]) }
  }

  for at in 1..fixes.size {
    change = F64((fixes[at].height - fixes[at - 1].height).abs())
    if change > centimeters and change > fixes[at - 1].distance_to(fixes[at]) * 100.0 {
      return true
    }
  }

  false
}

// The meters from a fix to the nearer of its neighbors. A rest may have none within about 50 m, so
// on a slope it's well above or below them, however close together they are.
fn clearance(fixes: [Fix], at: Size) -> F64 {
  [at - 1, at + 1].filter_map(other => fixes.get(other)?.distance_to(fixes[at])).min()
    else panic("a route has two fixes")
}

// Returns the track's two ends, and between them a point every `spacing` meters.
fn spread_evenly(fixes: [Fix], legs: Int, spacing: F64) -> List<Fix> {
  claim result.size >= 2 and identical(result[0], fixes[0])
  claim identical(result[result.size - 1], fixes[fixes.size - 1])

  var points: List<Fix> = [fixes[0]], walked = 0.0
  for at in 1..fixes.size {
    (from, to) = (fixes[at - 1], fixes[at])
    gap = from.distance_to(to)
    while points.size < legs and F64(points.size) * spacing < walked + gap {
      share = (F64(points.size) * spacing - walked) / gap
      points.push(Fix {
        position: from.position.toward(to.position, share),
        height: from.height + nearest(F64(to.height - from.height) * share),
      })
    }

    walked += gap
  }

  points.push(fixes[fixes.size - 1])
  points
}

// Reads each height off the line that best fits the points around it, counting nearer ones for
// more. In the middle of a route that's a weighted average. At an end, where all the neighbors are
// on one side, an average would be pulled up or down the slope, and the line isn't.
fn smoothed(heights: [Height], reach: Size) -> List<Height> {
  if reach == 0 { return copy heights }

  List.filled_by(heights.size, at => {
    (first, window) = window_around(heights, at, 2 * reach + 1)
    fitted(window, at - first)
  })
}

// Weighted least squares. The line may overshoot at an end, so it's held to the heights it fits.
fn fitted(window: [Height], at: Size) -> Height {
  farthest = max(at, window.size - 1 - at)
  var weights = 0, sum_x = 0, sum_xx = 0, sum_y = 0, sum_xy = 0
  for index, y in window {
    x = index - at
    weight = farthest + 1 - x.abs()
    weights += weight
    sum_x += weight * x
    sum_xx += weight * x * x
    sum_y += weight * y
    sum_xy += weight * x * y
  }

  height = (sum_xx * sum_y - sum_x * sum_xy) / (weights * sum_xx - sum_x * sum_x)
  height.clamp(lowest_of(window), highest_of(window))
}

// Returns up to `size` items with the one at `at` as near the middle as it can be, and the index of
// the first.
fn window_around<T>(items: [T], at: Size, size: Size) -> (Size, [T]) {
  first = max(min(at - size / 2, items.size - size), 0)
  (first, items[first..].first_items(size))
}
