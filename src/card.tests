import ./drawn { find, ridge_points }
import ./landmarks { Kind, Landmark }
import ./summary
import ./walks { on_the_flat, place, route_of, route_through, walk_north }

fn hike_of(meters: [Int], spacing: Int, title: Str = "Test", places: [Landmark] = []) -> Hike {
  route = route_of(walk_north(meters, spacing))
  Hike(title, route, places, 10, 240)
}

test "the same slope is drawn at the same angle on every card" {
  exaggeration = Exaggeration(each(1, 3, 20))
  for percent in [2, 10, 40] {
    for length in [200, 3000, 20_000] {
      points = ridge_points(draw(hike_of([0, length * percent / 100], length), exaggeration))
      (start, end) = (points[0], points[points.size - 1])
      drawn = (start.1 - end.1) / (end.0 - start.0)
      expect (drawn * 100.0 / F64(percent * exaggeration) - 1.0).abs() < 0.001
    }
  }
}

test "a profile stays on its card" (heights: List<u8>, spacing: u8, exaggeration: Exaggeration) {
  meters = [-400] + heights.first_items(5).map(height => Int(height) * 30) + [0]
  svg = draw(hike_of(meters, Int(spacing) + 11), exaggeration)
  bottom = find(svg, "svg")[0].number("height")
  expect ridge_points(svg).all(((x, y)) => 0.0 < x < width and heading_height < y < bottom)
}

test "a height mark is level with the ground of that height" {
  svg = draw(hike_of([2000, 2400], 4000), 3)
  mark = find(svg, "axis").first_where(axis => axis.text == "2200 m") else panic("it's marked")
  expect (mark.number("y") - 4.0 - ridge_points(svg)[200].1).abs() < 1.0
}

test "a distance mark is below the ground at that distance" {
  for (length, text, point) in [(4000, "1.5 km", 150), (900, "300 m", 30)] {
    svg = draw(hike_of([2000, 2040], length), 3)
    mark = find(svg, "axis").first_where(axis => axis.text == text) else panic("it's marked")
    expect mark.number("x") == ridge_points(svg)[point].0
  }
}

test "the legend names the threshold that was used" {
  route = route_of(walk_north([2000, 2040], 900))
  expect find(draw(Hike("Test", route, [], 25, 240), 3), "note")[0].text.contains("under 25 m")
}

test "the shading follows the slope" {
  svg = draw(hike_of([2000, 2000, 2400], 1000), 3)
  expect find(svg, "polygon").filter_map(band => band.attributes.get("fill"))
    == [Grade.gentle.color, Grade.very_steep.color]
}

// The title, the facts and the advice.
fn heading_of(hike: Hike) -> List<Text> {
  svg = draw(hike, 3)
  ["title", "facts", "advice"].map(class => find(svg, class).last()?.text else panic("it's drawn"))
}

test "the heading has the totals, the end heights and the times" {
  // Filtering takes 3 m off the top. The way up takes 90.6 minutes, and each kilometer after it
  // takes 17.9, so 2 h 05 is up after 4.92 km.
  expect heading_of(hike_of([2000, 2200, 2400, 2600, 2450, 2300], 1000, "Ridge")) == [
    "Ridge",
    "5.0 km · 597 m up, 297 m down · from 2000 m to 2300 m · 2 h 10 out, 1 h 55 back",
    "Half day (4 h): turn around at 4.9 km, 2 h 05 out, 1 h 55 back.",
  ]

  // A kilometer at 10% takes 15 minutes down, and 21.3 up.
  expect heading_of(hike_of([50, -140], 1900))[1]
    == "1.9 km · 0 m up, 190 m down · from 50 m to -140 m · 30 min out, 45 min back"
}

// The heading's advice and the name on the half-day mark, for a flat route through these corners.
fn advice_of(corners: [(Int, Int)], half_day: Size) -> Text {
  hike = Hike("Flat", route_through(on_the_flat(corners)), [], 10, half_day)
  "{heading_of(hike)[2]} [{find(draw(hike, 3), "name")[0].text.trim()}]"
}

// Each is just under 12 km, which take 3 hours.
const one_way: List<(Int, Int)> = [(0, 0), (11_950, 0)]
const round_trip: List<(Int, Int)> = [(0, 0), (3000, 0), (3000, 2975), (0, 2975), (0, 0)]

test advice_of {
  one_way, 360    => "Half day (6 h): there's time for the whole way and back. [Half-day turnaround]"
  one_way, 359    => "Half day (5 h 59): turn around at 11.6 km, 2 h 55 out, 2 h 55 back. [Half-day turnaround]"
  one_way, 9      => "Half day (9 min): there's no time to set out. [Half-day turnaround]"
  round_trip, 360 => "Half day (6 h): there's time for the whole round trip. [Half-day finish]"
  round_trip, 180 => "Half day (3 h): there's time for the whole round trip. [Half-day finish]"
  round_trip, 179 => "Half day (2 h 59): turn around at 5.6 km, 1 h 25 out, 1 h 25 back. [Half-day turnaround]"
}

test "a round trip ends within 100 m of its start" {
  expect advice_of([(0, 0), (6000, 0), (0, 99)], 240).contains("time for the whole round trip")
  expect advice_of([(0, 0), (6000, 0), (0, 101)], 240).contains("turn around at")
}

fn number_before(text: Str, unit: Str) -> F64 {
  text.cut_text(unit).0.words().last()?.to_float() else panic("a number comes before the unit")
}

// The minutes in a time such as "2 h 05", "2 h" or "45 min".
fn minutes_in(time: Str) -> Int {
  match time.words().map(word => word.to_int()) {
    [some(count), none] => if time.ends_with(" h") { count * 60 } else { count }
    [some(hours), none, some(minutes)] => hours * 60 + minutes
    else => panic("that's a time")
  }
}

test "the numbers in a heading add up" (heights: List<u8>, spacing: u8, half_day: u8) {
  meters = [2000] + heights.first_items(8).map(height => 1900 + Int(height)) + [2003]
  route = route_of(walk_north(meters, Int(spacing) * 5 + 101))
  hike = Hike("Test", route, [], 10, half_day)
  [_, facts, advice] = heading_of(hike) else panic("there are three lines")
  [_, totals, ends, _] = facts.split_text(" · ").list() else panic("there are four facts")
  expect number_before(totals, " m up") - number_before(totals, " m down")
    == number_before(ends.cut_text(" to ").1 else "", " m") - number_before(ends, " m")

  if advice.cut_text("turn around at ").1 is some(mark) {
    [distance, out, back] = mark.split_text(", ").list() else panic("there are three parts")
    expect minutes_in(out.trim_suffix(" out")) + minutes_in(back.trim_suffix(" back.")) <= half_day

    // A guest who goes by the distance stops just short of the mark.
    tenths = (number_before(distance, " km") * 10.0).round()
    expect tenths <= F64(hike.distance_to(hike.turnaround())) / 10_000.0 < tenths + 1.0
  }
}

test "the advice fits the heading, with as much of a name as there's room for" (letters: u8) {
  name = each("W", "i", "ხ", "<&").repeat(Int(letters) + 1)
  hike = hike_of([2000, 2000], 9000, places: [Landmark(:bridge, name, place(7800.0))])
  advice = heading_of(hike)[2]
  after_opening = advice.strip_prefix("Half day (4 h): turn around at ")
  shown = after_opening?.strip_suffix(" (bridge), 7.8 km, 2 h out, 2 h back.")
    else panic("only the name is cut")

  expect lettering.width(advice, 16.0) <= 1056.0
  if shown != name {
    expect shown.strip_suffix("…") is some(start) and name.starts_with(start)
    expect lettering.width(advice.replace(shown, name), 16.0) > 1056.0
    expect lettering.width("{advice}W", 16.0) > 1056.0
  }
}

test "a title can't break the SVG" {
  svg = draw(hike_of([0, 0], 100, "</title> & <b>\u{1}"), 3)
  expect find(svg, "title")[0].text == "</title> & <b>\u{fffd}"
}

test "landmarks and the turnaround are marked on the profile, with times both ways" {
  // 10 km at 20%, where a kilometer takes 30.2 minutes up and 21.3 down.
  places = [Landmark(:spring, "Cold & clear", place(2000.0))]
  svg = draw(hike_of([1000, 3000], 10_000, places: places), 1)
  expect find(svg, "name").map(name => name.text) == ["Half-day turnaround ", "Cold & clear "]
  expect find(svg, "times").map(times => times.text)
    == ["2 h 20 out, 1 h 40 back", "1 h 05 out, 45 min back"]

  ridge = ridge_points(svg)
  expect find(svg, "dot").map(dot => (dot.number("cx"), dot.number("cy")))
    == [ridge[463], ridge[200]]
}

test "a label has its place's height, and the color of its kind" {
  places = [Kind.spring, :bridge, :pass].map(kind => {
    Landmark(kind, "", place(500.0 * F64(Int(kind) + 1)))
  })

  svg = draw(hike_of([1000, 1200], 2000, places: places), 3)
  expect find(svg, "height").map(height => height.text) == ["1200 m", "1050 m", "1100 m", "1150 m"]
  expect find(svg, "sign").filter_map(sign => sign.attributes.get("stroke"))
    == ["#5b3a8c", "#2273b0", "#7d5634", "#46603f"]
}

test "every landmark has a label, clear of the others and the ground" (
  spots: List<(Kind, u8, u8)>,
) {
  places = List.filled_by(spots.size, at => {
    (kind, meters, letters) = spots[at]
    Landmark(kind, "{at} {"W".repeat(letters)}", place(F64(meters) * 2.0))
  })

  svg = draw(hike_of([2000, 2060, 2010, 2030], 170, places: places), 3)
  check_labels_are_clear(svg, places.size + 1)
}

fn check_labels_are_clear(svg: Str, count: Int) {
  signs = find(svg, "sign").map(sign => (sign.number("x"), sign.number("y"), sign.number("width")))
  expect signs.size == count

  // The plot moves down as far as it takes to keep the labels off the heading.
  move = find(svg, "g").last()?.attributes.get("transform") else panic("the plot is a group")
  shift = number_before(move, ")")

  ridge = ridge_points(svg)
  for at, (left, top, size) in signs {
    expect left > 0.0 and left + size < width
    expect top + shift > find(svg, "advice")[0].number("y")
    expect ridge.all(((x, y)) => x < left or x > left + size or y > top + 40.0)
    for (other_left, other_top, other_size) in signs[..at] {
      expect left > other_left + other_size
        or other_left > left + size
        or (top - other_top).abs() > 40.0
    }
  }
}

test "each climb and descent has a bar, which says as much as fits" {
  svg = draw(hike_of(List.filled_by(61, at => 2000 + 10 * min(at, 114 - at)), 100), 3)
  expect find(svg, "on-climb").map(caption => caption.text) == ["↑ 568 m in 5.7 km"]
  expect find(svg, "on-descent").map(caption => caption.text) == ["↓28"]
  expect find(svg, "descent")[0].number("x") == ridge_points(svg)[570].0
}

test "a bump gets no bar of its own" {
  svg = draw(hike_of([2000, 2009, 2000], 1000), 3)
  expect find(svg, "climb").is_empty()
  expect find(svg, "on-level").map(caption => caption.text) == ["level for 2.0 km"]
}

test "where it's quicker to walk on is marked on the profile, with an icon of its own" {
  places = Kind.all.map(kind => Landmark(kind, "", place(500.0)))
  svg = draw(square_loop(1000, [0, 0, 0, 0], 50, 30, places), 3)
  expect find(svg, "name")[1].text == "Quicker to walk on from 2.0 km "
  expect (find(svg, "dot")[1].number("cx") - ridge_points(svg)[200].0).abs() < 3.0
  expect Set.of(find(svg, "icon").filter_map(icon => icon.attributes.get("d"))).size == 5
}

test "the half-day finish has an icon of its own, and the turnaround's dashed line" {
  places = Kind.all.map(kind => Landmark(kind, "", place(500.0)))
  cards = [30, 240].map(half_day => draw(square_loop(1000, [0, 0, 0, 0], 50, half_day, places), 3))
  expect cards.map(svg => find(svg, "name")[0].text) == ["Half-day turnaround ", "Half-day finish "]
  expect cards.all(svg => find(svg, "turnaround").size == 1)

  icons = cards.flat_map(svg => find(svg, "icon").filter_map(icon => icon.attributes.get("d")))
  expect Set.of(icons).size == 6
}

// Sets out due north, and stops `gap` meters east of its start. The other corners and the end are
// so many meters above 2000 m, and the start is as high as the middle corner.
fn square_loop(
  side: Int,
  rises: [u8; 4],
  gap: Int,
  half_day: Size,
  places: [Landmark] = [],
) -> Hike {
  meters = rises.map(rise => 2000 + Int(rise))
  route = route_through([
    (0, 0, meters[1]),
    (side, 0, meters[0]),
    (side, side, meters[1]),
    (0, side, meters[2]),
    (0, gap, meters[3]),
  ])
  Hike("Loop", route, places, 10, half_day)
}

// The minutes in each of a list of times, such as "1 h 05 out, 45 min back".
fn minutes_each_way(times: Str) -> List<Int> {
  times.split_text(", ").map(time => minutes_in(time.cut_last(' ').0))
}

test "a loop's labels are clear, and agree about the quicker way home" (
  size: u8,
  rises: [u8; 4],
  gap: u8,
) {
  // Each side has a spring at every fifth of its length.
  side = 110 + 3 * Int(size)
  places = List.filled_by(20, at => {
    (along, far) = (F64(side * (at % 5) / 5), F64(side))
    (north, east) = [(along, 0.0), (far, along), (far - along, far), (0.0, far - along)][at / 5]
    Landmark(:spring, "{at}", place(north, east))
  })

  hike = square_loop(side, rises, Int(gap) % 100, 240, places)
  svg = draw(hike, 3)
  (dots, times) = (find(svg, "dot"), find(svg, "times"))
  quicker = find(svg, "name").find_where(name => name.text.starts_with("Quicker"))
  check_labels_are_clear(svg, hike.passings.size + if quicker is none { 1 } else { 2 })
  for at in 1..times.size {
    [_, back, on] = minutes_each_way(times[at].text) else panic("there are three times")
    is_past = quicker is some(mark) and dots[at].number("cx") >= dots[mark].number("cx")
    expect if is_past { on <= back } else { back <= on }
  }
}

test "a guest who follows a loop's card is home in time" (
  size: u8,
  rises: [u8; 4],
  gap: u8,
  half_day: u8,
) {
  svg = draw(square_loop(110 + 3 * Int(size), rises, Int(gap) % 100, half_day), 3)
  shown =
    find(svg, "facts")[0].text.cut_text("Round trip: ").1.map(rest => minutes_in(rest.cut(',').0))
  (advice, name, times) =
    (find(svg, "advice")[0].text, find(svg, "name")[0].text, find(svg, "times")[0].text)
  is_at_end = ridge_points(svg).last()?.0 == find(svg, "dot")[0].number("cx")

  around = shown else panic("a loop's heading has its round trip")
  expect advice.ends_with("time for the whole round trip.") == (around <= half_day)
  if around <= half_day {
    expect name == "Half-day finish " and is_at_end and minutes_in(times) == around
  } else {
    [out, back] = minutes_each_way(times) else panic("there are two times")
    expect name == "Half-day turnaround " and out + back <= half_day
    expect advice.ends_with("time for the whole way and back.") == is_at_end
    expect is_at_end or out == 0 or advice.ends_with("{times}.")
  }
}

// The half-day mark, or another label, as its place on the ridge and its height.
fn place_of_label(svg: Str, at: Size) -> (F64, F64, Text) {
  dot = find(svg, "dot")[at]
  (dot.number("cx"), dot.number("cy"), find(svg, "height")[at].text)
}

test "the text, the heading and the mark name the nearest landmark that leaves time" (
  rises: [u8; 4],
  spots: [(Kind, u8); 4],
  minutes: u8,
) {
  // A loop or a one-way hike, which takes longer than any of these half days.
  (gap, half_day) = (each(50, 600), 10 + Int(minutes) % 80)
  plain = square_loop(2000, rises, gap, half_day)

  // The landmarks are up to 600 m either way from where the mark is without them.
  mark = plain.turnaround()
  places = List.filled_by(4, at => {
    point = (mark + Int(spots[at].1) % 121 - 60).abs()
    Landmark(spots[at].0, "Place {at}", plain.profile.positions[point])
  })

  hike = square_loop(2000, rises, gap, half_day, places)
  (svg, printed) = (draw(hike, 3), summary.describe(hike).lines().map(line => "{line.trim()}"))
  (advice, times) = (find(svg, "advice")[0].text, find(svg, "times")[0].text)
  [out, back] = minutes_each_way(times) else panic("there are two times")
  expect printed.last() == advice and out + back <= half_day

  lines = printed.filter(line => line.starts_with("Place"))
  away = hike.passings.map(passing => (passing.point - mark).abs() * hike.profile.step)
  counted = List.filled_by(lines.size, at => at).filter(at => {
    away[at] <= 50_000
      and hike.distance_to(hike.passings[at].point) > 50_000
      and minutes_each_way(lines[at].cut_text(": ").1 else "")[..2].sum() <= half_day
  })

  if counted.min_by(at => away[at]) is some(nearest) {
    line = lines[nearest].replace(" at ", ", ").replace(": ", ", ")
    expect advice.ends_with("turn around at {line.split_text(", ").list()[..4].join(", ")}.")
    expect advice.ends_with(", {times}.")

    name = "{hike.passings[nearest].landmark.name} "
    label = find(svg, "name").find_where(drawn => drawn.text == name) else panic("it's labeled")
    expect place_of_label(svg, 0) == place_of_label(svg, label)
  } else {
    without = draw(plain, 3)
    expect advice == find(without, "advice")[0].text and times == find(without, "times")[0].text
    expect place_of_label(svg, 0) == place_of_label(without, 0)
  }
}
