// Finds where a track stands still, and tells whether it wanders around that place.
part of rests

// A standstill is spent within 5 m of one place. These allow for some error in finding that place.
const still_radius = 7.0
const still_width = 11.0

// With slow walking around it, a standstill this short can add up to a rest.
const still_duration = 2m

// A path seldom turns back twice, or has a second place to stop, within this distance.
const close_radius = 25.0

// A leg heads back toward a place if it comes within this share of the distance at which it began.
// That takes a turn of over 115°, so a square corner with a little error in it doesn't count.
const heading_back_share = 0.9

// A top or a bottom stands out from the track by more than this many centimeters.
const least_top = 100

// The spots from `first` up to `end` are at `place`. `halfway` is the middle of the time there.
data Standstill { first: Size, end: Size, place: Fix, halfway: Moment, duration: Duration }

fn stop_at(spots: [Spot], still: Standstill) -> Rest {
  // A spot at the stop's edge may stand for a top that's just beyond it.
  beyond = spots[still.first..still.end]
    .filter_map(spot => spot.recorded.max_by(fix => fix.distance_to(still.place)))
    .filter(fix => fix.distance_to(still.place) > min_spacing)
    .filter(fix => (fix.height - still.place.height).abs() > least_top)
  before = beyond.count(fix => is_recorded_by(fix, still.halfway))
  fixes = beyond[..before] + [still.place] + beyond[before..]
  Rest { first: still.first, end: still.end, fixes }
}

fn longest_standstill(spots: [Spot], from: Size, to: Size) -> Standstill? {
  (began, spent) = try longest_beside_one_spot(spots[from..to])
  halfway = began + spent / 2
  middle = from + (try spots[from..to].find_last_where(spot => is_recorded_by(spot.fix, halfway)))
  inside = (try spots[middle].recorded.last_where(fix => is_recorded_by(fix, halfway))).position
  arrival = min(first_inside(spots, middle + 1, inside, still_width), middle)
  nearby = spots[arrival..first_outside(spots, middle + 1, inside, still_width)]
  if not stands_still(nearby, halfway, spent / 4) { return none }

  // The middle spot may be left too, since the fix that it keeps can be on the way to the stop.
  place = resting_place(nearby)
  first = first_inside(spots, middle + 1, place.position, still_radius)
  end = first_outside(spots, middle + 1, place.position, still_radius)
  Standstill { first, end, place, halfway, duration: spent }
}

fn is_recorded_by(fix: Fix, moment: Moment) -> Bool { fix.time is some(time) and time <= moment }

// When the longest time beside one spot began, and how long it was, if it could be a standstill.
fn longest_beside_one_spot(stretch: [Spot]) -> (Moment, Duration)? {
  var began: Moment? = none, longest = still_duration, at: Size = 0
  while at < stretch.size {
    end = first_outside(stretch, at + 1, stretch[at].fix.position, still_width)
    if time_spent(stretch, at, end) is some(spent) and spent >= longest {
      began = stretch[at].fix.time
      longest = spent
    }

    // Skipping ahead keeps this quick where thousands of spots are close together.
    at = max(at + 1, end - 1)
  }

  (try began, longest)
}

// Counts until the stretch's next spot, since a receiver may record nothing until it moves again.
fn time_spent(stretch: [Spot], first: Size, end: Size) -> Duration? {
  next = stretch.get(end) else return duration_of(stretch[first..])
  (try next.fix.time) - (try stretch[first].fix.time)
}

// Spots are too coarse to tell a standstill from a slow drift, so this goes by all that was
// recorded within `margin` of `time`.
fn stands_still(spots: [Spot], time: Moment, margin: Duration) -> Bool {
  fixes = spots.flat_map(spot => {
    spot.recorded.filter(fix => fix.time is some(now) and (now - time).abs() <= margin)
  })

  edge = fixes.max_by(fix => fix.distance_to(fixes[0])) else return true
  fixes.all(fix => fix.distance_to(edge) <= still_width)
}

// Whether the standstill is only part of a rest that wanders.
fn wanders_around(spots: [Spot], still: Standstill) -> Bool {
  if stands_again_nearby(spots, still) { return true }

  // Both ways lead away from the standstill, to the first spot that a wandering rest would leave.
  here = still.place.position
  from = max(first_inside(spots, still.first, here, leaving_radius) - 1, 0)
  to = min(first_outside(spots, still.end, here, leaving_radius) + 1, spots.size)
  ways = [spots[from..still.first].reversed(), copy spots[still.end..to]]

  // The path to a viewpoint turns back at its top, and may do so at its foot too.
  turns = ways.flat_map(way => turns_back(still.place, way))
  if ways.any(way => has_top_or_bottom(still.place, way)) {
    turns.size > 2 or turns.count(turn => turn.distance_to(still.place) <= close_radius) > 1
  } else {
    turns.size > 0
  }
}

fn stands_again_nearby(spots: [Spot], still: Standstill) -> Bool {
  here = still.place.position
  stretch = spots[..first_outside(spots, still.end, here, close_radius)]
  for at in first_inside(stretch, still.first, here, close_radius)..stretch.size {
    is_long = time_spent(stretch, at, at + 1) is some(spent) and spent >= still_duration

    // One standstill can be split between two spots.
    if is_long and stretch[at].recorded.all(fix => fix.distance_to(still.place) > still_width) {
      return true
    }
  }

  false
}

// The fixes at which the way heads back toward `place`, doubles back, or jags up or down.
fn turns_back(place: Fix, way: [Spot]) -> List<Fix> {
  fixes = [place] + fixes_of(way)
  var turns = List<Fix>()
  for at in 1..fixes.size - 1 {
    (before, fix, after) = (fixes[at - 1], fixes[at], fixes[at + 1])
    away = place.distance_to(fix)
    nearest = place.position.distance_to_leg(fix.position, after.position)
    passes_by = nearest < heading_back_share * away
    heads_back =
      place.distance_to(before) <= away and (place.distance_to(after) < away or passes_by)
    doubles_back = before.distance_to(after) < max(before.distance_to(fix), fix.distance_to(after))

    // The place's own height may be a little out, so the first fix beside it is never a jag.
    (low, high) = (min(before.height, after.height), max(before.height, after.height))
    jags = at > 1 and not (low - least_top <= fix.height <= high + least_top)
    if jags or ((heads_back or doubles_back) and not is_hairpin(before, fix, after)) {
      turns.push(fix)
    }
  }

  turns
}

// A switchback goes on up or down through its bend, on a hillside of no more than 200%.
fn is_hairpin(before: Fix, bend: Fix, after: Fix) -> Bool {
  (rise, run) = (F64((after.height - before.height).abs()) / 100.0, before.distance_to(after))
  min(before.height, after.height) <= bend.height <= max(before.height, after.height)
    and climbing_slope * run < rise <= 2.0 * run
}

// Whether the way both rises and falls, or the track ends on it above or below `place`.
fn has_top_or_bottom(place: Fix, way: [Spot]) -> Bool {
  var rise = 0, fall = 0, height = place.height
  for spot in way {
    rise += max(spot.fix.height - height, 0)
    fall += max(height - spot.fix.height, 0)
    height = spot.fix.height
  }

  goes_on = way.any(spot => spot.is_outside(place.position, leaving_radius))
  (if goes_on { min(rise, fall) } else { max(rise, fall) }) > least_top
}
