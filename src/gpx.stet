// Reads the GPX files that phones and receivers record.
import scan
import time
import unicode
import ./elements { Element }
import ./geo { Position }
import ./landmarks { Landmark }
import ./sections { Height }
import ./track { Fix }

// All of a file's tracks and segments are joined, in order. `other_waypoints` has the names of
// those that aren't landmarks.
pub data Recording {
  title: Text? = none,
  fixes: List<Fix> = [],
  points_without_height: Size = 0,
  landmarks: List<Landmark> = [],
  other_waypoints: List<Text> = [],
}

// What's known of the point that's being read, whose children end before it does. `tags` has a
// waypoint's type and then its symbol.
data Details { height: Height? = none, time: Moment? = none, name: Text = "", tags: Text = "" }

pub fn read(source: Str) -> Recording fails scan.ParseError {
  var recording = Recording {}, details = Details {}
  var track_name: Text? = none
  elements.each(source, (element, parent) => {
    match (parent, element.name) {
      ("metadata" | "gpx", "name") => recording.title = name_in(element)
      ("trk", "name") => if track_name is none { track_name = name_in(element) }
      ("trkpt", "ele") => details.height = read_height(source, element)
      ("trkpt", "time") => details.time = read_time(source, element)
      ("trkseg", "trkpt") => {
        position = read_position(source, element)
        match details.height {
          some(height) => recording.fixes.push(Fix { position, height, time: details.time })
          none => recording.points_without_height += 1
        }

        details = Details {}
      }
      ("wpt", "name") => details.name = name_in(element) else ""
      ("wpt", "type") => details.tags = "{element.text} {details.tags}"
      ("wpt", "sym") => details.tags.add(" {element.text}")
      ("gpx", "wpt") => {
        position = read_position(source, element)
        match landmarks.kind_in("{details.tags} {details.name}") {
          some(kind) => recording.landmarks.push(Landmark(kind, details.name, position))
          none => recording.other_waypoints.push(details.name)
        }

        details = Details {}
      }
      else => {}
    }
  })

  if track_name is not none { recording.title = track_name }
  recording
}

// A name may be spread over several lines.
fn name_in(element: Element) -> Text? {
  name = element.text.words().list().join(" ")
  if unicode.trim(name).is_empty() { none } else { name }
}

fn problem(source: Str, element: Element, message: Str) -> scan.ParseError {
  scan.new(source).error_at(element.offset, message)
}

fn read_position(source: Str, point: Element) -> Position {
  Position.read(point.attribute("lat") else "", point.attribute("lon") else "")
    else fail problem(source, point, geo.bad_position)
}

fn read_height(source: Str, element: Element) -> Height? {
  if element.text.is_blank() { return none }
  if element.text.trim().to_float() is some(meters)
      and (meters * 100.0).round().to_int() is some(centimeters)
      and Height.of(centimeters) is some(height) {
    return height
  }

  fail problem(source, element, "expected a height from -500 to 9000 meters")
}

// Some receivers leave out the zone. Only the time between fixes matters, so any zone will do.
fn read_time(source: Str, element: Element) -> Moment? {
  text = element.text.trim()
  if text.is_empty() { return none }
  if (time.parse(text) else time.parse("{text}Z")) is some(moment) { return moment }
  fail problem(source, element, "expected a time such as 2026-07-01T09:30:00Z")
}
