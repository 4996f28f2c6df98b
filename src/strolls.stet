// Finds the rests that are spent walking around a place, and so stay near none of their own fixes.
part of rests

// A stroll is this long on level ground, within 25 m of one place. So no two of its fixes are over
// 50 m apart, and the extra meter allows for rounding.
const stroll_duration = 10m
const stroll_width = 51.0

// That's a new spot every second. Without it, a stuck clock would make each search run to the end.
const most_stroll_spots = 600

// On an even climb of 10 m, the first fifth and the last are this many centimeters apart.
const level_spread = 800

// Beside a stop, a stroll's heights are within this many centimeters, so that it hides no top.
const flat_range = 600

// Jitter alone sets five heights about this many times `jitter` apart. A fifth may have only two
// fixes, so the medians of the fifths can be nearly as far apart on level ground.
const spread_per_jitter = 3

// How many of these spots it takes to make a stroll, if they begin with one.
fn size_of_stroll(spots: [Spot]) -> Size? {
  size = try size_to_fill_time(spots)
  fixes = fixes_of(spots[..size])
  if not is_level(fixes) { return none }

  // The first fix may be outside the stroll, even if it stands for some that are inside.
  inside = fixes[1..]
  if inside.any(one => inside.any(other => one.distance_to(other) > stroll_width)) { return none }
  size
}

// Whether what looks like a stroll is just the way to a stop and on from it, since a stop fills the
// time too.
fn is_way_past_stop(spots: [Spot], from: Size, to: Size, still: Standstill) -> Bool {
  before = fixes_of(spots[min(from + 1, still.first)..still.first])
  walked = before + [still.place] + fixes_of(spots[min(still.end, to)..to])
  heights = walked.map(fix => fix.height).sorted()
  is_flat = heights[heights.size - 1] - heights[0] <= flat_range

  // On the flat, that walking takes the lesser part of the time, and at most goes across and back.
  not is_flat or (still.duration >= stroll_duration / 2 and length(walked) <= 2.0 * stroll_width)
}

// How many of these spots it takes to fill a stroll's time, unless the track goes away first.
fn size_to_fill_time(spots: [Spot]) -> Size? {
  (began, entry) = (try spots[0].fix.time, try spots[0].recorded.last())
  for at, spot in spots.first_items(most_stroll_spots + 1) {
    if spot.is_outside(entry.position, stroll_width) { return none }
    if spot.recorded.last()?.time is some(now) and now - began >= stroll_duration { return at + 1 }
  }

  none
}

// Goes by the median height of each fifth of the track, and allows for jitter.
fn is_level(fixes: [Fix]) -> Bool {
  fifth = fixes.size.ceil_div(5)
  medians = List
    .filled_by(5, at => {
      median_height(fixes[at * (fixes.size - fifth) / 4..].first_items(fifth))
    })
    .sorted()

  medians[4] - medians[0] < level_spread + spread_per_jitter * jitter(fixes)
}

// The centimeters by which a typical height is off the mean of its neighbors. With only a few
// fixes, that could as well be the shape of the ground.
fn jitter(fixes: [Fix]) -> Int {
  if fixes.size < 10 { return 0 }
  offsets = List.filled_by(fixes.size - 2, at => {
    (fixes[at + 1].height - (fixes[at].height + fixes[at + 2].height) / 2).abs()
  })

  offsets.sorted()[offsets.size / 2]
}
