// Thins a track out to spots, and finds the one fix that stands for several of them.
part of rests

// Fixes that are closer than this differ mostly by the receiver's error, which would add length.
const min_spacing = 10.0

// A fix that's kept. `recorded` has it and the ones after it that were too close to keep.
data Spot { fix: Fix, recorded: [Fix] }

// Keeps both ends, and between them only fixes that are `min_spacing` apart.
fn thinned(fixes: [Fix]) -> List<Spot> {
  var spots = List<Spot>(), first: Size = 0
  for next in 1..=fixes.size {
    if next < fixes.size - 1 and fixes[first].distance_to(fixes[next]) < min_spacing { continue }
    spots.push(Spot { fix: fixes[first], recorded: fixes[first..next] })
    first = next
  }

  spots
}

fn fixes_of(spots: [Spot]) -> List<Fix> { spots.map(spot => spot.fix) }

fn Spot.is_outside(self, middle: Position, radius: F64) -> Bool {
  middle.distance_to(@fix.position) > radius
}

// Returns the index of the first spot from `from` on that's outside the circle, or else the size.
fn first_outside(spots: [Spot], from: Size, middle: Position, radius: F64) -> Size {
  from + (spots[from..].find_where(spot => spot.is_outside(middle, radius)) else spots.size - from)
}

// Returns the index from which all the spots before `to` are inside the circle.
fn first_inside(spots: [Spot], to: Size, middle: Position, radius: F64) -> Size {
  spots[..to].find_last_where(spot => spot.is_outside(middle, radius)).map(last => last + 1) else 0
}

fn duration_of(stretch: [Spot]) -> Duration? {
  (try (try stretch.last()).recorded.last()?.time) - (try stretch[0].fix.time)
}

// The fix that stands for a rest, at its middle and its median height. Each recorded fix counts for
// the time that was spent there, or the way to a summit would outweigh the time on top.
fn resting_place(rest: [Spot]) -> Fix {
  fixes = rest.flat_map(spot => copy spot.recorded)
  weighted = List.filled_by(fixes.size, at => (fixes[at], weight_of(fixes, at)))
  position = middle_of(weighted.map(((fix, weight)) => (fix.position, weight)))
  height = weighted_median(weighted.map(((fix, weight)) => (fix.height, weight)))

  // A height can drift for a whole rest, so it's held to those of the walk.
  walked = way_through(fixes, position).map(fix => fix.height).sorted()
  Fix { position, height: height.clamp(walked[0], walked[walked.size - 1]) }
}

// The seconds between two fixes count for both, so that no one fix can outweigh all the others. If
// there are no times, all count alike.
fn weight_of(fixes: [Fix], at: Size) -> Int {
  gaps = [at - 1, at + 1].filter_map(other => (try fixes.get(other)?.time) - (try fixes[at].time))
  1 + gaps.sum(gap => gap.abs().seconds())
}

// At a dead end, the way there pulls the center toward it. So the center is taken again, without
// what's well away from it.
fn middle_of(positions: [(Position, Int)]) -> Position {
  rough = geo.center(positions)
  near = positions.filter(((position, _)) => position.distance_to(rough) <= rest_radius)
  if near.is_empty() { rough } else { geo.center(near) }
}

fn weighted_median(heights: [(Height, Int)]) -> Height {
  var to_go = heights.sum(((_, weight)) => weight) / 2
  for (height, weight) in heights.sorted() {
    to_go -= weight
    if to_go < 0 { return height }
  }

  panic("the weights add up to more than their half")
}

// The fixes until the track first reaches a place, and from when it last leaves it.
fn way_through(fixes: [Fix], place: Position) -> List<Fix> {
  distances = fixes.map(fix => place.distance_to(fix.position))
  reach = (distances.min() else panic("a rest has a fix")) + min_spacing / 2.0
  arrival = distances.find_where(distance => distance <= reach) else panic("one is nearest")
  departure = distances.find_last_where(distance => distance <= reach) else panic("one is nearest")
  fixes[..=arrival] + fixes[departure..]
}
