// Finds the way out of a round trip that comes home by the same path.
import ./curls
import ./landmarks { Landmark }
import ./profile { Profile }
import ./track { Fix }

// The far point has to be over this many meters from the start.
const far_distance = 200.0

// Each way has to stay this close to the other, along the ground and in height.
const near_meters = 100.0
const near_height_centimeters = 3000

// Some point of `other` is within both 100 m along the ground and 30 m in height of this one.
spec fn has_match(way: Profile, point: Int, other: Profile) -> Bool {
  0 <= point < way.heights.size and any at in 0..other.heights.size {
    way.positions[point].distance_to(other.positions[at]) <= 100.0
      and -3000 <= way.heights[point] - other.heights[at] <= 3000
  }
}

spec fn follows(way: Profile, other: Profile) -> Bool {
  every point in 0..way.heights.size { has_match(way, point, other) }
}

// Each landmark that `route` would have a label for has one on `shown`.
pub spec fn loses_no_landmark(shown: Profile, route: Profile, places: [Landmark]) -> Bool {
  every passing in landmarks.along(route, places) {
    any label in landmarks.along(shown, places) { label.landmark.is_same_as(passing.landmark) }
  }
}

// Returns none unless the track is there and back. `whole` is the profile of all of its fixes.
pub fn way_out(fixes: [Fix], whole: Profile, places: [Landmark]) -> Profile? {
  spec turn = turning_point(fixes, whole)
  claim if result is not none { identical(result, Profile.of(fixes[..=turn])) }
  claim (result is not none)
    == (whole.is_round_trip()
      and fixes[0].distance_to(fixes[far_point(fixes)]) > 200.0
      and Profile.of(fixes[..=turn]) is some(shown)
      and Profile.of(fixes[turn..]) is some(hidden)
      and follows(hidden, shown)
      and follows(shown, hidden)
      and loses_no_landmark(shown, hidden, places)
      and loses_no_landmark(shown, whole, places))

  if not whole.is_round_trip() { return none }
  if not (fixes[0].distance_to(fixes[far_point(fixes)]) > far_distance) { return none }

  split = turning_point(fixes, whole)
  out = Profile.of(fixes[..=split]) else panic("the way out passes the far point")
  home = Profile.of(fixes[split..]) else panic("the way home passes the far point")
  if not (stays_near(home, out) and stays_near(out, home)) { return none }

  // The whole profile's points fall in other places, so it may just reach a landmark that neither
  // way does.
  labeled = landmarks.along(out, places)
  passed = landmarks.along(home, places) + landmarks.along(whole, places)
  keeps_landmarks =
    passed.all(passing => labeled.any(label => label.landmark.is_same_as(passing.landmark)))
  if keeps_landmarks { out } else { none }
}

// The fix that ends the way out and begins the way home.
fn turning_point(fixes: [Fix], whole: Profile) -> Size {
  far = far_point(fixes)
  curls.tip(fixes, whole, far) else far
}

// Returns the first of the fixes that are farthest from the start. It goes by whole millimeters, or
// rounding errors would settle a tie.
fn far_point(fixes: [Fix]) -> Size {
  fixes.find_max_by(fix => (fixes[0].distance_to(fix) * 1000.0).round())
    else panic("a track has a fix")
}

// Whether each point of `way` is near some point of `other`.
fn stays_near(way: Profile, other: Profile) -> Bool {
  claim result == follows(way, other)

  for at in 0..way.heights.size {
    if not is_near(way, at, other) { return false }
  }

  true
}

fn is_near(way: Profile, point: Size, other: Profile) -> Bool {
  claim result == has_match(way, point, other)

  (position, height) = (way.positions[point], way.heights[point])
  for at in 0..other.heights.size {
    if (other.heights[at] - height).abs() <= near_height_centimeters
        and position.distance_to(other.positions[at]) <= near_meters {
      return true
    }
  }

  false
}
