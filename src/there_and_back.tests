import random
import ./rests
import ./walks { Corner, Walk, fixes_through, place, route_of }

fn way_out_through(corners: [Corner], places: [Landmark] = []) -> Profile? {
  fixes = fixes_through(corners)
  way_out(fixes, route_of(fixes), places)
}

fn is_there_and_back(corners: [Corner], places: [Landmark] = []) -> Bool {
  way_out_through(corners, places) is not none
}

fn spring(name: Str, north: F64, east: F64) -> Landmark {
  Landmark(:spring, name, place(north, east))
}

test "only a round trip is there and back" {
  expect is_there_and_back([(0, 0, 0), (1000, 0, 0), (99, 0, 0)])

  // This one covers all of the way out, and then sets out again.
  expect not is_there_and_back([(0, 0, 0), (1000, 0, 0), (0, 0, 0), (101, 0, 0)])
}

test "the far point is over 200 m from the start" {
  expect is_there_and_back([(0, 0, 0), (201, 0, 0), (0, 0, 0)])
  expect not is_there_and_back([(0, 0, 0), (199, 0, 0), (0, 0, 0)])
}

test "of two far points, the first counts" {
  east = each(-40, -30, -20, 20, 30, 40)
  out = way_out_through([(0, 0, 0), (1000, east, 0), (1000, -east, 0), (0, 0, 0)])
  expect out?.positions.last() == place(1000.0, F64(east))
}

// 1 km due north on the level, and home by way of a place that's so far east and up.
fn home_by(east: Int, meters: Int) -> List<Corner> {
  [(0, 0, 0), (1000, 0, 0), (700, east, meters), (300, east, meters), (0, 0, 0)]
}

test "each way stays within 100 m and 30 m of the other" {
  (east, meters, is_same_path) =
    each((99, 30, true), (99, -30, true), (101, 0, false), (0, 31, false), (0, -31, false))
  expect is_there_and_back(home_by(east, meters)) == is_same_path
  expect is_there_and_back(home_by(east, meters).reversed()) == is_same_path
}

test "a side trip on either way makes a loop" {
  corners: List<Corner> = [
    (0, 0, 0),
    (500, 0, 0),
    (500, 110, 0),
    (500, 0, 0),
    (1000, 0, 0),
    (0, 0, 0),
  ]
  expect not is_there_and_back(corners)
  expect not is_there_and_back(corners.reversed())
}

test "one place has to be near both along the ground and in height" {
  // The way home has only the heights of the way out, but keeps 60 m above it for a while.
  expect not is_there_and_back([(0, 0, 0), (1000, 0, 100), (400, 0, 100), (0, 0, 0)])
}

test "a long curl toward home is followed to its end" {
  out: List<Corner> = [(0, 0, 0), (1000, 0, 0), (700, 300, 0)]
  expect way_out_through(out + out[..2].reversed())?.positions.last() == place(700.0, 300.0)
}

test "going back up to the far point is no curl, but climbing above the way out is" {
  (meters, north) = each((92, 1000.0), (128, 920.0))
  corners: List<Corner> = [(0, 0, 0), (1000, 0, 100), (920, 0, meters), (1000, 0, 100), (0, 0, 0)]
  expect way_out_through(corners)?.positions.last() == place(north)
}

test "only the way out may have a landmark to itself" {
  expect is_there_and_back(home_by(80, 0), [spring("A", 500.0, -70.0), spring("B", 500.0, 900.0)])
  expect not is_there_and_back(home_by(80, 0), [spring("A", 500.0, 150.0)])
}

test "a landmark that's given twice only has to be passed once" {
  (near, beyond) = (spring("A", 500.0, 70.0), spring("A", 500.0, 150.0))
  expect is_there_and_back(home_by(80, 0), [near, beyond])
  expect is_there_and_back(home_by(80, 0), [beyond, near])
  expect not is_there_and_back(home_by(80, 0), [near, spring("B", 500.0, 150.0)])
}

test "a landmark that the whole recording only just passes isn't lost" {
  // Each way has a point every 9.62 m, and the whole has one every 9.85 m.
  corners: List<Corner> = [(0, 0, 0), (202, 0, 0), (0, 0, 0)]
  expect not is_there_and_back(corners, [spring("A", 0.0, 104.9)])
  expect is_there_and_back(corners, [spring("A", 0.0, 104.7), spring("B", 0.0, 105.0)])

  out: List<Corner> = [(0, 160, 0), (300, 162, 20), (600, 17, 40)]
  expect is_there_and_back(out + out[..2].reversed())
  expect not is_there_and_back(out + out[..2].reversed(), [spring("A", 24.0, 265.0)])
}

fn names_along(fixes: [Fix], places: [Landmark]) -> Set<Text> {
  route = route_of(fixes)
  Set.of(landmarks.along(route, places).map(passing => passing.landmark.name))
}

test "showing the way out loses no landmark, and no place that's far from it" (seed: u64) {
  var rng = random.new(seed)
  out = List.filled_by(2 + rng.below(4), at => (at * 300, rng.below(200), at * 20))
  places = List.filled_by(4, at => spring("{at}", F64(rng.below(1200)), F64(rng.below(500) - 150)))
  for drift in [0, 40, 100, 160] {
    home = out[..out.size - 1].reversed()
      .map(((north, east, meters)) => { (north, east + rng.below(2 * drift + 1) - drift, meters) })

    found = way_out_through(out + home, places)
    fixes = fixes_through(out + home)

    // The very same way home only makes a loop if cutting it off would lose a landmark.
    expect drift > 0
      or (found is not none)
        == names_along(fixes_through(out), places).has_all(names_along(fixes, places))
    shown = found else continue

    // These places lie between the profile's points too, so they get half of its spacing more.
    for at in 1..fixes.size {
      for part in 0..=20 {
        walked = fixes[at - 1].position.toward(fixes[at].position, F64(part) / 20.0)
        expect shown.positions.any(position => position.distance_to(walked) <= 105.0)
        for landmark in places.filter(near => near.position.distance_to(walked) <= 100.0) {
          expect not landmarks.along(shown, [landmark]).is_empty()
        }
      }
    }
  }
}

// The meters from the end of the way that's shown to the last of these corners. The way home goes
// back through them, up to 3 m north or south and east or west, with its points in other places.
fn miss_of_turn(edit rng: random.Rng, out: [Corner]) -> F64? {
  (north, east) = (rng.below(7) - 3, rng.below(7) - 3)
  home = out[..out.size - 1].reversed().map(corner => (corner.0 + north, corner.1 + east, corner.2))
  spacing = [1, 3, 7, 10, 20][rng.below(5)]
  recorded = Walk(out[0], 1).through(out + home).fixes().chunks(spacing).map(part => part[0])
  fixes = rests.clean(recorded)
  shown = try way_out(fixes, try Profile.of(fixes), [])

  // Tight switchbacks can pass for a rest at their top, which then stands for the turn.
  top = out[out.size - 1]
  turn = fixes.first_where(fix => fix.time is none)?.position else place(F64(top.0), F64(top.1))
  shown.positions[shown.last()].distance_to(turn)
}

test "the way out ends where the walk turned, however the path gets there" (seed: u64) {
  var rng = random.new(seed)
  (far, rise, side) = (300 + rng.below(50), rng.below(20), 40 + rng.below(50))
  (back, apart) = (10 + rng.below(70), 15 + rng.below(10))

  // It runs straight, bends on, curls back, curls into a hook, or zigzags.
  endings: List<List<Corner>> = [
    [],
    [(far + back, side, rise)],
    [(far - back, side, rise)],
    [(far - 30, 80, rise), (far - 110, 80, 2 * rise), (far - 90, 35, 3 * rise)],
    List.filled_by(5, at => (far + (at + 1) * apart, (at + 1) % 2 * (side + 20), (at + 1) * 12)),
  ]

  // The points that are kept can be 20 m apart, and each way can be 4 m off.
  for ending in endings {
    expect miss_of_turn(edit rng, [(0, 0, 0), (far, 0, 0)] + ending) is some(miss) and miss <= 15.0
  }
}
