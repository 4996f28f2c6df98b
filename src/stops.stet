// Tells a stop, which leaves the walking around it, from a rest that wanders.
part of rests

// A stop is spent within 5 m of one place. These allow for some error in finding that place.
const stop_radius = 7.0
const stop_width = 11.0

// With slow walking around it, a stop this short can add up to a rest.
const stop_duration = 2m

// A path seldom turns back twice, or has a second place to stop, within this distance.
const close_radius = 25.0

// A top or a bottom stands out from the track by more than this many centimeters.
const least_top = 100

// The spots from `first` up to `end` are at `place`, and `time` is halfway through the stop.
data Stop { first: Size, end: Size, place: Fix, time: Moment, duration: Duration }

// The rest around the longest stop in the stay from `from` up to `to`, if it has one.
fn rest_at_stop(spots: [Spot], from: Size, to: Size) -> Rest? {
  stop = try longest_stop(spots, from, to)
  if not wanders_around(spots, stop) { return still_rest(spots, stop) }

  // The stop may have no spot of its own, but the one before its end always has some of its fixes.
  here = stop.place.position
  first = first_inside(spots, stop.end - 1, here, rest_radius)
  wandering_rest(spots, first, first_outside(spots, stop.end, here, rest_radius))
}

fn still_rest(spots: [Spot], stop: Stop) -> Rest {
  // A spot at the stop's edge may stand for a top that's just beyond it.
  beyond = spots[stop.first..stop.end]
    .filter_map(spot => spot.recorded.max_by(fix => fix.distance_to(stop.place)))
    .filter(fix => fix.distance_to(stop.place) > min_spacing)
    .filter(fix => (fix.height - stop.place.height).abs() > least_top)
  before = beyond.count(fix => is_recorded_by(fix, stop.time))
  fixes = beyond[..before] + [stop.place] + beyond[before..]
  Rest { first: stop.first, end: stop.end, fixes }
}

fn longest_stop(spots: [Spot], from: Size, to: Size) -> Stop? {
  (began, spent) = try longest_halt(spots[from..to])
  halfway = began + spent / 2
  middle = from + (try spots[from..to].find_last_where(spot => is_recorded_by(spot.fix, halfway)))
  inside = (try spots[middle].recorded.last_where(fix => is_recorded_by(fix, halfway))).position
  arrival = min(first_inside(spots, middle + 1, inside, stop_width), middle)
  nearby = spots[arrival..first_outside(spots, middle + 1, inside, stop_width)]
  if not stands_still(nearby, halfway, spent / 4) { return none }

  // The middle spot may be left too, since the fix that it keeps can be on the way to the stop.
  place = resting_place(nearby)
  first = first_inside(spots, middle + 1, place.position, stop_radius)
  end = first_outside(spots, middle + 1, place.position, stop_radius)
  Stop { first, end, place, time: halfway, duration: spent }
}

fn is_recorded_by(fix: Fix, moment: Moment) -> Bool { fix.time is some(time) and time <= moment }

// When the track stays longest beside one spot, and for how long, if that's enough for a stop.
fn longest_halt(stay: [Spot]) -> (Moment, Duration)? {
  var began: Moment? = none, longest = stop_duration, at: Size = 0
  while at < stay.size {
    end = first_outside(stay, at + 1, stay[at].fix.position, stop_width)
    if time_spent(stay, at, end) is some(spent) and spent >= longest {
      began = stay[at].fix.time
      longest = spent
    }

    // Skipping ahead keeps this quick where one halt has thousands of spots.
    at = max(at + 1, end - 1)
  }

  (try began, longest)
}

// Counts until the stay's next spot, since a receiver may record nothing until it moves again.
fn time_spent(stay: [Spot], first: Size, end: Size) -> Duration? {
  next = stay.get(end) else return duration_of(stay[first..])
  (try next.fix.time) - (try stay[first].fix.time)
}

// Spots are too coarse to tell a stop from a slow drift, so this goes by all that was recorded
// within `margin` of `time`.
fn stands_still(spots: [Spot], time: Moment, margin: Duration) -> Bool {
  fixes = spots.flat_map(spot => {
    spot.recorded.filter(fix => fix.time is some(now) and (now - time).abs() <= margin)
  })

  edge = fixes.max_by(fix => fix.distance_to(fixes[0])) else return true
  fixes.all(fix => fix.distance_to(edge) <= stop_width)
}

// Whether the stop is only part of a rest that wanders.
fn wanders_around(spots: [Spot], stop: Stop) -> Bool {
  if stops_again(spots, stop) { return true }

  // Both ways lead away from the stop, to the first spot that a wandering rest would leave.
  here = stop.place.position
  from = max(first_inside(spots, stop.first, here, leaving_radius) - 1, 0)
  to = min(first_outside(spots, stop.end, here, leaving_radius) + 1, spots.size)
  ways = [spots[from..stop.first].reversed(), copy spots[stop.end..to]]

  // The path to a viewpoint turns back at its top, and may do so at its foot too.
  turns = ways.flat_map(way => turns_back(stop.place, way))
  if ways.any(way => has_top_or_bottom(stop.place, way)) {
    turns.size > 2 or turns.count(turn => turn.distance_to(stop.place) <= close_radius) > 1
  } else {
    turns.size > 0
  }
}

fn stops_again(spots: [Spot], stop: Stop) -> Bool {
  here = stop.place.position
  stay = spots[..first_outside(spots, stop.end, here, close_radius)]
  for at in first_inside(stay, stop.first, here, close_radius)..stay.size {
    is_long = time_spent(stay, at, at + 1) is some(spent) and spent >= stop_duration

    // One stop can be split between two spots.
    if is_long and stay[at].recorded.all(fix => fix.distance_to(stop.place) > stop_width) {
      return true
    }
  }

  false
}

// The fixes at which the way heads back toward `place`, doubles back, or jags up or down.
fn turns_back(place: Fix, way: [Spot]) -> List<Fix> {
  fixes = [place] + fixes_of(way)
  var turns = List<Fix>()
  for at in 1..fixes.size - 1 {
    (before, fix, after) = (fixes[at - 1], fixes[at], fixes[at + 1])
    away = place.distance_to(fix)
    passes_by = place.position.distance_to_leg(fix.position, after.position) < 0.9 * away
    heads_back =
      place.distance_to(before) <= away and (place.distance_to(after) < away or passes_by)
    doubles_back = before.distance_to(after) < max(before.distance_to(fix), fix.distance_to(after))

    // The stop's own height may be a little out, so the first fix beside it is never a jag.
    (low, high) = (min(before.height, after.height), max(before.height, after.height))
    jags = at > 1 and not (low - least_top <= fix.height <= high + least_top)
    if jags or ((heads_back or doubles_back) and not is_hairpin(before, fix, after)) {
      turns.push(fix)
    }
  }

  turns
}

// A switchback goes on up or down through its bend, on a hillside of no more than 200%.
fn is_hairpin(before: Fix, bend: Fix, after: Fix) -> Bool {
  (rise, run) = (F64((after.height - before.height).abs()) / 100.0, before.distance_to(after))
  min(before.height, after.height) <= bend.height <= max(before.height, after.height)
    and climbing_slope * run < rise <= 2.0 * run
}

// Whether the way both rises and falls, or the track ends on it above or below `place`.
fn has_top_or_bottom(place: Fix, way: [Spot]) -> Bool {
  var rise = 0, fall = 0, height = place.height
  for spot in way {
    rise += max(spot.fix.height - height, 0)
    fall += max(height - spot.fix.height, 0)
    height = spot.fix.height
  }

  goes_on = way.any(spot => spot.is_outside(place.position, leaving_radius))
  (if goes_on { min(rise, fall) } else { max(rise, fall) }) > least_top
}
