// Takes the jitter and the rests out of a recorded track. Distances are in meters.
part spots, stops, strolls

import ./geo { Position }
import ./sections { Height }
import ./track { Fix, is_round_trip, length, median_height }

// A rest is a stay within `rest_radius` of one place that lasts `rest_duration`, or in which the
// track runs for `rest_wandering`. The second test also works on a track that has no times.
const rest_radius = 30.0
const rest_duration = 5m
const rest_wandering = 150.0

// Tight switchbacks stay near one place too, but they gain or lose height at least this quickly.
const climbing_slope = 0.08
const climbing_speed = 100.0 / 3600.0  // meters per second

// A rest that wanders takes in the fixes around it, until they're this far from its middle.
const leaving_radius = 50.0

pub fn clean(fixes: [Fix]) -> List<Fix> {
  // A rest never makes a round trip one way.
  claim if is_round_trip(fixes) { is_round_trip(result) }

  kept = without_rests(thinned(fixes))
  if is_round_trip(kept) or not is_round_trip(fixes) { return kept }

  // A rest has taken in an end and moved it, so the ends go back to where they were recorded.
  last = kept.size - 1
  start = Fix { ..kept[0], position: fixes[0].position }
  end = Fix { ..kept[last], position: fixes[fixes.size - 1].position }
  [start] + kept[1..last] + [end]
}

fn is_rest(stay: [Spot]) -> Bool {
  (fixes, duration) = (fixes_of(stay), duration_of(stay))
  is_long = length(fixes) >= rest_wandering or (duration is some(spent) and spent >= rest_duration)
  is_long and not is_switchbacks(fixes, duration)
}

fn is_switchbacks(stay: [Fix], duration: Duration?) -> Bool {
  // A track that's too short to cross the circle can't be zigzagging in it.
  if length(stay) < 2.0 * rest_radius { return false }

  // The medians of the two halves differ by half of the change in height, and ignore jitter.
  half = stay.size / 2
  meters = F64(2 * (median_height(stay[half..]) - median_height(stay[..half])).abs()) / 100.0
  is_brisk = duration.map(spent => meters >= climbing_speed * spent.float_seconds())
  meters >= climbing_slope * length(stay) and (is_brisk else true) and is_steady(stay)
}

// In a short rest, jitter alone can set the halves apart. It less often puts the thirds in order.
fn is_steady(stay: [Fix]) -> Bool {
  third = stay.size.ceil_div(3)
  [first, middle, last] = [0, (stay.size - third) / 2, stay.size - third].map(
    from => median_height(stay[from..from + third])
  ) else panic("there are three thirds")
  first < middle < last or first > middle > last
}

// `fixes` stand for the spots from `first` up to `end`.
data Rest { first: Size, end: Size, fixes: List<Fix> }

// Strolls go first, or a pause in one would cut it into pieces that are too short to count.
fn without_rests(spots: [Spot]) -> List<Fix> {
  replace_each(spots, stroll_at, between => replace_each(between, rest_at, fixes_of))
}

// Replaces each rest that `find_at` finds, and passes the track between them through `keep`.
fn replace_each(
  spots: [Spot],
  find_at: fn([Spot], Size) -> Rest?,
  keep: fn([Spot]) -> List<Fix>,
) -> List<Fix> {
  var kept = List<Fix>(), at: Size = 0

  // A rest never takes in an earlier one, or a chain of them could swallow a whole slope.
  var settled: Size = 0
  while at < spots.size {
    ahead = spots[settled..]
    if find_at(ahead, at - settled) is some(rest) {
      kept.append(keep(ahead[..rest.first]))
      kept.extend(rest.fixes)
      settled += rest.end
      at = settled
    } else {
      at += 1
    }
  }

  kept.append(keep(spots[settled..]))
  kept
}

fn rest_at(spots: [Spot], at: Size) -> Rest? {
  end = first_outside(spots, at + 1, spots[at].fix.position, rest_radius)
  if not is_rest(spots[at..end]) { return none }
  rest_at_stop(spots, at, end) else wandering_rest(spots, at, end)
}

// A rest is found from whichever spot came first, so it may have begun before `from`, and may go on
// after `to`.
fn wandering_rest(spots: [Spot], from: Size, to: Size) -> Rest {
  middle = geo.center(spots[from..to].map(spot => (spot.fix.position, 1)))
  first = first_inside(spots, from, middle, leaving_radius)
  end = first_outside(spots, to, middle, leaving_radius)
  Rest { first, end, fixes: [resting_place(spots[first..end])] }
}
