// Makes up recordings for tests, on a map whose origin is in the Caucasus.
import math { tau }
import random { Rng }
import ./geo { Position }
import ./sections { Height }
import ./track { Fix }

pub fn latitude(north: F64) -> F64 { 42.6 + north / 111_194.93 }
pub fn longitude(east: F64) -> F64 { 44.6 + east / 81_850.26 }

// The position that's so many meters north and east of the origin.
pub fn place(north: F64, east: F64 = 0.0) -> Position {
  Position.from_degrees(latitude(north), longitude(east)) else panic("that's in the Caucasus")
}

pub fn fix_at(north: F64, east: F64, meters: Int, second: Int) -> Fix {
  Fix {
    position: place(north, east),
    height: Height(meters * 100),
    time: Moment.from_seconds(second),
  }
}

// A walk due north at 1 m/s, with one of these heights every `spacing` meters.
pub fn walk_north(meters: [Int], spacing: Int) -> List<Fix> {
  List.filled_by(meters.size, at => fix_at(F64(at * spacing), 0.0, meters[at], at * spacing))
}

// The text of a GPX file, with one of these heights every `spacing` meters due north.
pub fn gpx_north(meters: [Int], spacing: Int, extra: Str = "") -> Text {
  var points = ""
  for at, height in meters {
    north = latitude(F64(at * spacing))
    points.add("<trkpt lat='{north}' lon='44.6'><ele>{height}</ele></trkpt>\n")
  }

  "<gpx>{extra}<trk><trkseg>\n{points}</trkseg></trk></gpx>\n"
}

// A point of a recording, in meters from the origin and seconds after 06:00 on 1 July 2026.
pub data Point { north: Int, east: Int = 0, meters: Int, second: Int }

pub fn Point.time(self) -> Text {
  clock = 6 * 3600 + @second
  "2026-07-01T{[clock / 3600, clock / 60 % 60, clock % 60].map(n => n.zero_pad(2)).join(":")}Z"
}

pub fn gpx_of(points: [Point]) -> Text {
  var lines = ""
  for point in points {
    lines.add("<trkpt lat='{latitude(F64(point.north))}' lon='{longitude(F64(point.east))}'>")
    lines.add("<ele>{point.meters}</ele><time>{point.time()}</time></trkpt>\n")
  }

  "<gpx><trk><name>Hike</name><trkseg>\n{lines}</trkseg></trk></gpx>\n"
}

// 1.2 km due north, from 2000 m up to 2120 m, with a point every 30 seconds.
pub fn steady_climb() -> List<Point> {
  List.filled_by(41, at => Point { north: at * 30, meters: 2000 + at * 3, second: at * 30 })
}

// Twelve minutes on foot, in any direction, with a point every 3 to 30 seconds.
pub fn draw_walk(edit rng: Rng) -> List<Point> {
  interval = [3, 10, 30][rng.below(3)]
  var points: List<Point> = [Point { north: 0, meters: 2000, second: 0 }]
  while points.size * interval <= 720 {
    last = points[points.size - 1]
    points.push(Point {
      north: last.north + interval - rng.below(interval * 3 / 2),
      east: last.east + interval - rng.below(interval * 2),
      meters: last.meters + (rng.below(3) - 1) * (interval / 5),
      second: last.second + interval,
    })
  }

  points
}

// How far a receiver is out, in meters.
pub data Offset { east: Int = 0, up: Int = 0 }

// An error along the ground, in height or in both, that nobody could walk in 30 seconds. If it
// `is_far`, nobody could walk it in 150.
pub fn draw_offset(edit rng: Rng, is_far: Bool = false) -> Offset {
  least = if is_far { 200 } else { 100 }
  east = [-1, 1][rng.below(2)] * (6 * least + rng.below([300, 5000][rng.below(2)]))
  up = [-1, 1][rng.below(2)] * (least + rng.below([50, 2000][rng.below(2)]))
  [Offset { east }, Offset { up }, Offset { east, up }][rng.below(3)]
}

pub fn Point.shifted(self, offset: Offset) -> Point {
  Point { ..self, east: @east + offset.east, meters: @meters + offset.up }
}

// A corner of a route, in meters north, east and above the sea.
pub type Corner = (Int, Int, Int)

// A recording with no times that goes straight from corner to corner, in legs of up to 400 m.
pub fn gpx_through(corners: [Corner], waypoints: Str = "") -> Text {
  var points = point_between(corners[0], corners[0], 0.0)
  for at in 1..corners.size {
    (from, to) = (corners[at - 1], corners[at])
    legs = ((to.0 - from.0).pow(2) + (to.1 - from.1).pow(2)).isqrt().ceil_div(400)
    for leg in 1..=legs { points.add(point_between(from, to, F64(leg) / F64(legs))) }
  }

  "<gpx>{waypoints}<trk><name>Hike</name><trkseg>\n{points}</trkseg></trk></gpx>\n"
}

fn point_between(from: Corner, to: Corner, share: F64) -> Text {
  (north, east) = (between(from.0, to.0, share), between(from.1, to.1, share))
  meters = between(from.2, to.2, share)
  "<trkpt lat='{latitude(north)}' lon='{longitude(east)}'><ele>{meters}</ele></trkpt>\n"
}

fn between(from: Int, to: Int, share: F64) -> F64 { F64(from) + F64(to - from) * share }

pub fn waypoint(name: Str, kind: Str, north: Int, east: Int) -> Text {
  position = "lat='{latitude(F64(north))}' lon='{longitude(F64(east))}'"
  "<wpt {position}><name>{name}</name><type>{kind}</type></wpt>"
}

// How far a receiver is from where the host rests, in meters north, east and up.
pub type Drift = (F64, F64, F64)

data Sample { north: F64, east: F64, meters: F64, second: F64 }

// A recording that's made a stretch at a time, at 1 m/s, with a point every `spacing` meters or
// less.
pub type Walk { spacing: Int, here: Corner, second: F64 = 0.0, samples: List<Sample> = [] }

pub fn Walk.new(start: Corner, spacing: Int = 340) -> Walk {
  Walk { spacing, here: start }.resting([(0.0, 0.0, 0.0)], 0)
}

pub fn Walk.through(take self, corners: [Corner]) -> Walk {
  for to in corners {
    from = @here
    length = F64((to.0 - from.0).pow(2) + (to.1 - from.1).pow(2)).sqrt()
    legs = whole((length / F64(@spacing)).ceil())
    for leg in 1..=legs {
      share = F64(leg) / F64(legs)
      @samples.push(Sample {
        north: between(from.0, to.0, share),
        east: between(from.1, to.1, share),
        meters: between(from.2, to.2, share),
        second: @second + length * share,
      })
    }

    @here = to
    @second += length
  }

  self
}

// Records a point for each drift, `interval` seconds apart.
pub fn Walk.resting(take self, drifts: [Drift], interval: Int) -> Walk {
  for (north, east, up) in drifts {
    @second += F64(interval)
    @samples.push(Sample {
      north: F64(@here.0) + north,
      east: F64(@here.1) + east,
      meters: F64(@here.2) + up,
      second: @second,
    })
  }

  self
}

// Ten minutes at exactly one place.
pub fn Walk.standing(take self) -> Walk { @resting(List.filled(10, (0.0, 0.0, 0.0)), 60) }

pub fn Walk.fixes(self) -> List<Fix> {
  @samples.map(sample => Fix {
    position: place(sample.north, sample.east),
    height: Height(whole(sample.meters * 100.0)),
    time: Moment.from_seconds(whole(sample.second)),
  })
}

pub fn Walk.gpx(self) -> Text {
  var points = ""
  for sample in @samples {
    time = Moment.from_seconds(whole(sample.second))
    points.add("<trkpt lat='{latitude(sample.north)}' lon='{longitude(sample.east)}'>")
    points.add("<ele>{sample.meters}</ele><time>{time}</time></trkpt>\n")
  }

  "<gpx><trk><name>Hike</name><trkseg>\n{points}</trkseg></trk></gpx>\n"
}

fn whole(number: F64) -> Int { number.round().to_int() else panic("a walk is finite") }

// Each is within `radius` along the ground, and `up` in height.
pub fn draw_drifts(edit rng: Rng, count: Int, radius: F64, up: F64 = 0.0) -> List<Drift> {
  List.filled_by(count, _ => {
    (angle, distance) = (tau * rng.float(), radius * rng.float().sqrt())
    (distance * angle.cos(), distance * angle.sin(), up * (2.0 * rng.float() - 1.0))
  })
}
