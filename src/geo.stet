// Positions on the Earth, and distances between them in meters.

const earth_radius = 6_371_000.0

pub const bad_position = "expected a lat from -90 to 90 and a lon from -180 to 180"

// Meters from the Earth's center. Unlike degrees, these can be averaged and subtracted anywhere,
// and over the length of a hike a straight line is as long as the curve.
pub type Position { x: F64, y: F64, z: F64 }

// Returns none unless both numbers of degrees are in range.
pub fn Position.from_degrees(latitude: F64, longitude: F64) -> Position? {
  if not (-90.0 <= latitude <= 90.0 and -180.0 <= longitude <= 180.0) { return none }
  north = latitude.to_radians()
  east = longitude.to_radians()
  Position {
    x: earth_radius * north.cos() * east.cos(),
    y: earth_radius * north.cos() * east.sin(),
    z: earth_radius * north.sin(),
  }
}

// Reads decimal degrees.
pub fn Position.read(latitude: Str, longitude: Str) -> Position? {
  Position.from_degrees(try latitude.trim().to_float(), try longitude.trim().to_float())
}

pub fn Position.distance_to(self, other: Position) -> F64 {
  ((@x - other.x).powi(2) + (@y - other.y).powi(2) + (@z - other.z).powi(2)).sqrt()
}

// The distance to the nearest spot on the straight way between two positions.
pub fn Position.distance_to_leg(self, from: Position, to: Position) -> F64 {
  leg = from.distance_to(to).powi(2)
  if leg == 0.0 { return @distance_to(from) }
  share = (leg + @distance_to(from).powi(2) - @distance_to(to).powi(2)) / (2.0 * leg)
  @distance_to(from.toward(to, share.clamp(0.0, 1.0)))
}

// Returns the position that's `share` of the way to `other`.
pub fn Position.toward(self, other: Position, share: F64) -> Position {
  Position {
    x: @x + (other.x - @x) * share,
    y: @y + (other.y - @y) * share,
    z: @z + (other.z - @z) * share,
  }
}

// Each position comes with its weight.
pub fn center(positions: [(Position, Int)]) -> Position {
  require positions.size > 0 and positions.all(((_, weight)) => weight > 0)

  var mean = positions[0].0, total = 0
  for (position, weight) in positions {
    total += weight
    mean = mean.toward(position, F64(weight) / F64(total))
  }

  mean
}

fn kilometers_between(a: (F64, F64), b: (F64, F64)) -> Text? {
  from = try Position.from_degrees(a.0, a.1)
  (from.distance_to(try Position.from_degrees(b.0, b.1)) / 1000.0).to_fixed(3)
}

test "a degree of longitude is shorter in the Caucasus than one of latitude" {
  expect kilometers_between((42.6, 44.6), (42.7, 44.6)) == "11.119"
  expect kilometers_between((42.6, 44.6), (42.6, 44.7)) == "8.185"
}

test "the date line is no barrier" {
  expect kilometers_between((0.0, 179.995), (0.0, -179.995)) == "1.112"
}

test "degrees out of range are refused" {
  expect Position.from_degrees(90.1, 0.0) is none
  expect Position.from_degrees(0.0, -180.1) is none
  expect Position.from_degrees(F64.nan(), 0.0) is none
}
