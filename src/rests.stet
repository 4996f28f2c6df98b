// Takes the jitter and the rests out of a recorded track. Distances are in meters.
//
// A rest is found in one of two ways:
// - A stroll is ten level minutes around one place (strolls.stet).
// - A stay is five minutes, or 150 m of track, near one of its own spots.
//
// It's then one of two kinds:
// - A stop is spent standing still, and leaves the walking around it (stops.stet).
// - Any other rest wanders, and takes in the track around it.
part spots, stops, strolls

import ./geo { Position }
import ./sections { Height }
import ./track { Fix, is_round_trip, length, median_height }

// A stay keeps within `rest_radius` of its first spot for `stay_duration`, or for `stay_length` of
// track. The second test also works on a track that has no times.
const rest_radius = 30.0
const stay_duration = 5m
const stay_length = 150.0

// Tight switchbacks stay near one place too, but they gain or lose height at least this quickly.
const climbing_slope = 0.08
const climbing_speed = 100.0 / 3600.0  // meters per second

// A rest that wanders takes in the fixes around it, until they're this far from its middle.
const leaving_radius = 50.0

pub fn clean(fixes: [Fix]) -> List<Fix> {
  // A rest never makes a round trip one way.
  claim if is_round_trip(fixes) { is_round_trip(result) }

  kept = without_rests(thinned(fixes))
  if is_round_trip(kept) or not is_round_trip(fixes) { return kept }

  // A rest has taken in an end and moved it, so the ends go back to where they were recorded.
  last = kept.size - 1
  start = Fix { ..kept[0], position: fixes[0].position }
  end = Fix { ..kept[last], position: fixes[fixes.size - 1].position }
  [start] + kept[1..last] + [end]
}

// `fixes` stand for the spots from `first` up to `end`.
data Rest { first: Size, end: Size, fixes: List<Fix> }

fn without_rests(spots: [Spot]) -> List<Fix> {
  var kept = List<Fix>(), from: Size = 0
  for rest in find_rests(spots) {
    kept.append(fixes_of(spots[from..rest.first]))
    kept.extend(rest.fixes)
    from = rest.end
  }

  kept.append(fixes_of(spots[from..]))
  kept
}

// Returns the rests in order, with no overlap. Where several could apply, the first of these wins:
// 1. A stroll, which always wanders. The way to a stop and on from it doesn't count as one.
// 2. A stop in a stay.
// 3. A stay that wanders.
//
// Strolls go first, or a standstill in one would cut it into pieces that are too short to count.
fn find_rests(spots: [Spot]) -> List<Rest> {
  var rests = List<Rest>(), from: Size = 0
  for stroll in find_each(spots, 0, stroll_at) {
    rests.append(find_each(spots[..stroll.first], from, stay_at))
    from = stroll.end
    rests.push(stroll)
  }

  rests.append(find_each(spots, from, stay_at))
  rests
}

// Tries `find_at` at each spot from `from` on. It only gets the spots after the last rest, or a
// chain of rests that each took in the one before could swallow a whole slope.
fn find_each(spots: [Spot], from: Size, find_at: fn([Spot], Size) -> Rest?) -> List<Rest> {
  var found = List<Rest>(), settled = from, at = from
  while at < spots.size {
    if find_at(spots[settled..], at - settled) is some(rest) {
      at = settled + rest.end
      found.push(Rest { first: settled + rest.first, end: at, fixes: rest.fixes })
      settled = at
    } else {
      at += 1
    }
  }

  found
}

fn stroll_at(spots: [Spot], at: Size) -> Rest? {
  end = at + (try size_of_stroll(spots[at..]))
  if kind_of(spots, at, end) is :stop(still) and is_way_past_stop(spots, at, end, still) {
    return none
  }

  wandering_rest(spots, at, end)
}

fn stay_at(spots: [Spot], at: Size) -> Rest? {
  end = first_outside(spots, at + 1, spots[at].fix.position, rest_radius)
  if not is_stay(spots[at..end]) { return none }

  match kind_of(spots, at, end) {
    :stop(still) => stop_at(spots, still)
    :wandering(from, to) => wandering_rest(spots, from, to)
  }
}

// A rest that wanders is centered on the spots from `from` up to `to`.
type Kind = stop(Standstill) | wandering(from: Size, to: Size)

// A stretch has a stop if the track doesn't wander around its longest standstill.
fn kind_of(spots: [Spot], from: Size, to: Size) -> Kind {
  still = longest_standstill(spots, from, to) else return :wandering(from, to)
  if not wanders_around(spots, still) { return :stop(still) }

  // A standstill may have no spot of its own, but the one before its end has some of its fixes.
  here = still.place.position
  first = first_inside(spots, still.end - 1, here, rest_radius)
  :wandering(first, first_outside(spots, still.end, here, rest_radius))
}

// A rest is found from whichever spot came first, so it may have begun before `from`, and may go on
// after `to`.
fn wandering_rest(spots: [Spot], from: Size, to: Size) -> Rest {
  middle = geo.center(spots[from..to].map(spot => (spot.fix.position, 1)))
  first = first_inside(spots, from, middle, leaving_radius)
  end = first_outside(spots, to, middle, leaving_radius)
  Rest { first, end, fixes: [resting_place(spots[first..end])] }
}

fn is_stay(stretch: [Spot]) -> Bool {
  (fixes, duration) = (fixes_of(stretch), duration_of(stretch))
  is_long = length(fixes) >= stay_length or (duration is some(spent) and spent >= stay_duration)
  is_long and not is_switchbacks(fixes, duration)
}

fn is_switchbacks(stretch: [Fix], duration: Duration?) -> Bool {
  // A track that's too short to cross the circle can't be zigzagging in it.
  if length(stretch) < 2.0 * rest_radius { return false }

  // The medians of the two halves differ by half of the change in height, and ignore jitter.
  half = stretch.size / 2
  meters = F64(2 * (median_height(stretch[half..]) - median_height(stretch[..half])).abs()) / 100.0
  is_brisk = duration.map(spent => meters >= climbing_speed * spent.float_seconds())
  meters >= climbing_slope * length(stretch) and (is_brisk else true) and is_steady(stretch)
}

// In a short rest, jitter alone can set the halves apart. It less often puts the thirds in order.
fn is_steady(stretch: [Fix]) -> Bool {
  third = stretch.size.ceil_div(3)
  [first, middle, last] = [0, (stretch.size - third) / 2, stretch.size - third].map(
    from => median_height(stretch[from..from + third])
  ) else panic("there are three thirds")
  first < middle < last or first > middle > last
}
