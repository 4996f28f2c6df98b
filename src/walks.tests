// Makes up recordings for tests, on a map whose origin is in the Caucasus.
import math { tau }
import random { Rng }
import ./geo { Position }
import ./profile { Profile }
import ./sections { Height }
import ./track { Fix }

pub fn latitude(north: F64) -> F64 { 42.6 + north / 111_194.93 }
pub fn longitude(east: F64) -> F64 { 44.6 + east / 81_850.26 }

// The position that's so many meters north and east of the origin.
pub fn place(north: F64, east: F64 = 0.0) -> Position {
  Position.from_degrees(latitude(north), longitude(east)) else panic("that's in the Caucasus")
}

// So many seconds after 06:00 UTC on 1 July 2026.
pub fn time_at(second: Int) -> Moment { Moment.from_seconds(1_782_885_600 + second) }

fn whole(number: F64) -> Int { number.round().to_int() else panic("a walk is finite") }

// A point of a recording, in meters from the origin and above the sea.
pub data Point { north: F64, east: F64, meters: F64, second: Int }

pub fn Point.new(north: Int, east: Int, meters: Int, second: Int = 0) -> Point {
  Point { north: F64(north), east: F64(east), meters: F64(meters), second }
}

// To the second, as a warning gives it.
pub fn Point.time(self) -> Text { "{time_at(@second)}".replace(".000Z", "Z") }

fn Point.fix(self) -> Fix {
  height = Height(whole(@meters * 100.0))
  Fix { position: place(@north, @east), height, time: time_at(@second) }
}

pub fn fix_at(north: F64, east: F64, meters: Int, second: Int) -> Fix {
  Point { north, east, meters: F64(meters), second }.fix()
}

pub fn route_of(fixes: [Fix]) -> Profile { Profile.of(fixes) else panic("the walk goes somewhere") }

fn lat_and_lon(north: F64, east: F64) -> Text { "lat='{latitude(north)}' lon='{longitude(east)}'" }

// The text of a GPX file. After its first line, it has one for each point.
pub fn gpx_of(
  points: [Point],
  waypoints: Str = "",
  has_title: Bool = true,
  has_times: Bool = true,
) -> Text {
  title = if has_title { "<name>Hike</name>" } else { "" }
  lines = points.map(point => {
    time = if has_times { "<time>{point.time()}</time>" } else { "" }
    "<trkpt {lat_and_lon(point.north, point.east)}><ele>{point.meters}</ele>{time}</trkpt>\n"
  })

  "<gpx>{waypoints}<trk>{title}<trkseg>\n{lines.join("")}</trkseg></trk></gpx>\n"
}

pub fn waypoint(name: Str, kind: Str, north: Int, east: Int) -> Text {
  "<wpt {lat_and_lon(F64(north), F64(east))}><name>{name}</name><type>{kind}</type></wpt>"
}

// A walk due north at 1 m/s, with one of these heights every `spacing` meters.
pub fn points_north(meters: [Int], spacing: Int) -> List<Point> {
  List.filled_by(meters.size, at => Point(at * spacing, 0, meters[at], at * spacing))
}

pub fn walk_north(meters: [Int], spacing: Int) -> List<Fix> {
  points_north(meters, spacing).map(point => point.fix())
}

// This recording has no title and no times.
pub fn gpx_north(meters: [Int], spacing: Int, waypoints: Str = "") -> Text {
  gpx_of(points_north(meters, spacing), waypoints, has_title: false, has_times: false)
}

// 1.2 km due north, from 2000 m up to 2120 m, with a point every 30 seconds.
pub fn steady_climb() -> List<Point> { points_north(List.filled_by(41, at => 2000 + at * 3), 30) }

// A corner of a route, in meters north, east and above the sea.
pub type Corner = (Int, Int, Int)

// Puts places, in meters north and east, at a height of 2000 m.
pub fn on_the_flat(places: [(Int, Int)]) -> List<Corner> {
  places.map(((north, east)) => (north, east, 2000))
}

// A fix at each corner, and none between them.
pub fn fixes_through(corners: [Corner]) -> List<Fix> {
  corners.map(((north, east, meters)) => Point(north, east, meters).fix())
}

pub fn route_through(corners: [Corner]) -> Profile { route_of(fixes_through(corners)) }

// How far a receiver is from where the host rests, in meters north, east and up.
pub type Drift = (F64, F64, F64)

// A recording that's made a stretch at a time, at 1 m/s, with a point every `spacing` meters or
// less.
pub type Walk { spacing: Int, here: Corner, second: F64 = 0.0, pub readonly points: List<Point> }

pub fn Walk.new(start: Corner, spacing: Int = 340) -> Walk {
  Walk { spacing, here: start, points: [Point(start.0, start.1, start.2)] }
}

fn between(from: Int, to: Int, share: F64) -> F64 { F64(from) + F64(to - from) * share }

pub fn Walk.through(take self, corners: [Corner]) -> Walk {
  for to in corners {
    from = @here
    length = F64((to.0 - from.0).pow(2) + (to.1 - from.1).pow(2)).sqrt()
    legs = whole((length / F64(@spacing)).ceil())
    for leg in 1..=legs {
      share = F64(leg) / F64(legs)
      @points.push(Point {
        north: between(from.0, to.0, share),
        east: between(from.1, to.1, share),
        meters: between(from.2, to.2, share),
        second: whole(@second + length * share),
      })
    }

    @here = to
    @second += length
  }

  self
}

// Records a point for each drift, `interval` seconds apart.
pub fn Walk.resting(take self, drifts: [Drift], interval: Int) -> Walk {
  for (north, east, up) in drifts {
    @second += F64(interval)
    @points.push(Point {
      north: F64(@here.0) + north,
      east: F64(@here.1) + east,
      meters: F64(@here.2) + up,
      second: whole(@second),
    })
  }

  self
}

// Ten minutes at exactly one place.
pub fn Walk.standing(take self) -> Walk { @resting(List.filled(10, (0.0, 0.0, 0.0)), 60) }

pub fn Walk.fixes(self) -> List<Fix> { @points.map(point => point.fix()) }

// A recording with no times that goes straight from corner to corner, in legs too short for breaks.
pub fn gpx_through(corners: [Corner], waypoints: Str = "") -> Text {
  gpx_of(Walk(corners[0], 400).through(corners[1..]).points, waypoints, has_times: false)
}

// Twelve minutes on foot, in any direction, with a point every 3 to 30 seconds.
pub fn draw_walk(edit rng: Rng) -> List<Point> {
  interval = [3, 10, 30][rng.below(3)]
  var points: List<Point> = [Point(0, 0, 2000)], north = 0, east = 0, meters = 2000
  for second in interval..=720 by interval {
    north += interval - rng.below(interval * 3 / 2)
    east += interval - rng.below(interval * 2)
    meters += (rng.below(3) - 1) * (interval / 5)
    points.push(Point(north, east, meters, second))
  }

  points
}

// How far a receiver is out, in meters.
pub data Offset { east: Int = 0, up: Int = 0 }

// An error along the ground, in height or in both, that nobody could walk in 30 seconds. If it
// `is_far`, nobody could walk it in 150.
pub fn draw_offset(edit rng: Rng, is_far: Bool = false) -> Offset {
  least = if is_far { 200 } else { 100 }
  east = [-1, 1][rng.below(2)] * (6 * least + rng.below([300, 5000][rng.below(2)]))
  up = [-1, 1][rng.below(2)] * (least + rng.below([50, 2000][rng.below(2)]))
  [Offset { east }, Offset { up }, Offset { east, up }][rng.below(3)]
}

pub fn Point.shifted(self, offset: Offset) -> Point {
  Point { ..self, east: @east + F64(offset.east), meters: @meters + F64(offset.up) }
}

// Each is within `radius` along the ground, and `up` in height.
pub fn draw_drifts(edit rng: Rng, count: Int, radius: F64, up: F64 = 0.0) -> List<Drift> {
  List.filled_by(count, _ => {
    (angle, distance) = (tau * rng.float(), radius * rng.float().sqrt())
    (distance * angle.cos(), distance * angle.sin(), up * (2.0 * rng.float() - 1.0))
  })
}
