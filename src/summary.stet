// The text that's printed for each hike.
import printf
import ./hike { Hike }
import ./sections { Section }
import ./wording { kilometers }

pub fn describe(hike: Hike) -> Text {
  var lines: List<Text> = [overview(hike)]
  for section in hike.sections { lines.push(section_line(hike, section)) }
  for passing in hike.passings {
    landmark = passing.landmark
    lines.push(times_line(hike, "{landmark.name} ({landmark.kind.name})", passing.point))
  }

  if hike.loop_times is some(around) {
    lines.push(wording.round_trip(around))
  } else {
    lines.push(times_line(hike, "End", hike.profile.last()))
  }

  if hike.quicker_from() is some(point) { lines.push(wording.quicker_from(hike, point)) }
  lines.push(wording.half_day_advice(hike, name => name))

  var text = "{printf.replace_control_chars(hike.title)}\n"
  for line in lines { text.add("  {printf.replace_control_chars(line)}\n") }
  text
}

fn overview(hike: Hike) -> Text {
  ends = "from {hike.meters_at(0)} m to {hike.meters_at(hike.profile.last())} m"
  totals = "{hike.totals.ascent} m of ascent and {hike.totals.descent} m of descent"
  "{kilometers(hike.profile.length())}, {ends}, with {totals}"
}

fn section_line(hike: Hike, section: Section) -> Text {
  change = section.change(hike.profile.heights)
  signed = if change > 0 { "+{change}" } else { "{change}" }
  from = kilometers(hike.distance_to(section.first))
  to = kilometers(hike.distance_to(section.last))
  "{section.trend.name.pad_end(7)} {signed.pad_start(5)} m  {from} to {to}"
}

fn times_line(hike: Hike, name: Str, point: Size) -> Text {
  "{name} at {kilometers(hike.distance_to(point))}: {wording.times_at(hike, point)}"
}
