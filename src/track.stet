// Takes the jitter and the rests out of a recorded track. Distances are in meters.
import ./geo { Position }
import ./sections { Height }

// Fixes that are closer than this differ mostly by the receiver's error, which would add length.
const min_spacing = 10.0

// A rest is a stay within `rest_radius` of one place that lasts `rest_duration`, or in which the
// track runs for `rest_wandering`. The second test also works on a track that has no times.
const rest_radius = 30.0
const rest_duration = 5m
const rest_wandering = 150.0

// Tight switchbacks stay near one place too, but they gain or lose height at least this quickly.
const climbing_slope = 0.08
const climbing_speed = 100.0 / 3600.0  // meters per second

// A rest takes in the fixes before and after it, until they're this far from its middle.
const leaving_radius = 50.0

// One recorded point.
pub data Fix { position: Position, height: Height, time: Moment? = none }

pub fn Fix.distance_to(self, other: Fix) -> F64 { @position.distance_to(other.position) }

pub fn length(fixes: [Fix]) -> F64 {
  var total = 0.0
  for at in 1..fixes.size { total += fixes[at - 1].distance_to(fixes[at]) }
  total
}

pub fn median_height(fixes: [Fix]) -> Height {
  require fixes.size > 0

  fixes.map(fix => fix.height).sorted()[fixes.size / 2]
}

pub fn clean(fixes: [Fix]) -> List<Fix> { without_rests(thinned(fixes)) }

// Keeps both ends, and between them only fixes that are `min_spacing` apart.
fn thinned(fixes: [Fix]) -> List<Fix> {
  var kept = List<Fix>()
  for at, fix in fixes {
    is_crowded = kept.last() is some(before) and before.distance_to(fix) < min_spacing
    if not is_crowded or at == fixes.size - 1 { kept.push(fix) }
  }

  kept
}

// Returns the index of the first fix from `from` on that's outside the circle, or else the size.
fn first_outside(fixes: [Fix], from: Size, middle: Position, radius: F64) -> Size {
  from
    + (fixes[from..].find_where(fix => middle.distance_to(fix.position) > radius)
      else fixes.size - from)
}

fn duration_of(stay: [Fix]) -> Duration? { (try stay.last()?.time) - (try stay.first()?.time) }

fn is_rest(stay: [Fix]) -> Bool {
  is_long =
    length(stay) >= rest_wandering or (duration_of(stay) is some(spent) and spent >= rest_duration)
  is_long and not is_switchbacks(stay)
}

fn is_switchbacks(stay: [Fix]) -> Bool {
  // A track that's too short to cross the circle can't be zigzagging in it.
  if length(stay) < 2.0 * rest_radius { return false }

  // The medians of the two halves differ by half of the change in height, and ignore jitter.
  half = stay.size / 2
  meters = F64(2 * (median_height(stay[half..]) - median_height(stay[..half])).abs()) / 100.0
  is_brisk = duration_of(stay).map(spent => meters >= climbing_speed * spent.float_seconds())
  meters >= climbing_slope * length(stay) and (is_brisk else true) and is_steady(stay)
}

// In a short rest, jitter alone can set the halves apart. It less often puts the thirds in order.
fn is_steady(stay: [Fix]) -> Bool {
  third = stay.size.ceil_div(3)
  [first, middle, last] = [0, (stay.size - third) / 2, stay.size - third].map(
    from => median_height(stay[from..from + third])
  ) else panic("there are three thirds")
  first < middle < last or first > middle > last
}

fn middle_of(fixes: [Fix]) -> Position { geo.center(fixes.map(fix => fix.position)) }

// Replaces each rest with one fix, at its middle and its median height.
fn without_rests(fixes: [Fix]) -> List<Fix> {
  var kept = List<Fix>(), at: Size = 0

  // A rest never takes in an earlier one, or a chain of them could swallow a whole slope.
  var settled: Size = 0
  while at < fixes.size {
    stay_end = first_outside(fixes, at + 1, fixes[at].position, rest_radius)
    if not is_rest(fixes[at..stay_end]) {
      kept.push(fixes[at])
      at += 1
      continue
    }

    // The stay's circle is around whichever fix came first, so the rest may have begun before it
    // and may go on after it.
    middle = middle_of(fixes[at..stay_end])
    rest_end = first_outside(fixes, stay_end, middle, leaving_radius)
    approach =
      kept[settled..].find_last_where(fix => middle.distance_to(fix.position) > leaving_radius)
    var rest = kept.split_off(settled + (if approach is some(last) { last + 1 } else { 0 }))
    rest.extend(fixes[at..rest_end])
    kept.push(Fix { position: middle_of(rest), height: median_height(rest) })
    settled = kept.size
    at = rest_end
  }

  kept
}
