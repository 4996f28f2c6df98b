import ./drawn { find, ridge_points }
import ./landmarks { Kind, Landmark }
import ./profile { Profile }
import ./walks { place, walk_north }

fn hike_of(meters: [Int], spacing: Int, title: Str = "Test", places: [Landmark] = []) -> Hike {
  route = Profile.of(walk_north(meters, spacing)) else panic("the walk goes somewhere")
  Hike(title, route, places, 10, 240)
}

test "the same slope is drawn at the same angle on every card" {
  exaggeration = Exaggeration(each(1, 3, 20))
  for percent in [2, 10, 40] {
    for length in [200, 3000, 20_000] {
      points = ridge_points(draw(hike_of([0, length * percent / 100], length), exaggeration))
      (start, end) = (points[0], points[points.size - 1])
      drawn = (start.1 - end.1) / (end.0 - start.0)
      expect (drawn * 100.0 / F64(percent * exaggeration) - 1.0).abs() < 0.001
    }
  }
}

test "a profile stays on its card" (heights: List<u8>, spacing: u8, exaggeration: Exaggeration) {
  meters = [-400] + heights.first_items(5).map(height => Int(height) * 30) + [0]
  svg = draw(hike_of(meters, Int(spacing) + 11), exaggeration)
  bottom = find(svg, "svg")[0].number("height")
  expect ridge_points(svg).all(((x, y)) => 0.0 < x < width and heading_height < y < bottom)
}

test "a height mark is level with the ground of that height" {
  svg = draw(hike_of([2000, 2400], 4000), 3)
  mark = find(svg, "axis").first_where(axis => axis.text == "2200 m") else panic("it's marked")
  expect (mark.number("y") - 4.0 - ridge_points(svg)[200].1).abs() < 1.0
}

test "the shading follows the slope" {
  svg = draw(hike_of([2000, 2000, 2400], 1000), 3)
  expect find(svg, "polygon").filter_map(band => band.attributes.get("fill"))
    == [Grade.gentle.color, Grade.very_steep.color]
}

test "a title can't break the SVG" {
  svg = draw(hike_of([0, 0], 100, "</title> & <b>\u{1}"), 3)
  expect find(svg, "title")[0].text == "</title> & <b>\u{fffd}"
}

test "landmarks and the turnaround are marked on the profile, with times both ways" {
  // 10 km at 20%, where a kilometer takes 30.2 minutes up and 21.3 down.
  places = [Landmark(:spring, "Cold & clear", place(2000.0))]
  svg = draw(hike_of([1000, 3000], 10_000, places: places), 1)
  expect find(svg, "name").map(name => name.text) == ["Half-day turnaround ", "Cold & clear "]
  expect find(svg, "times").map(times => times.text)
    == ["2 h 20 out, 1 h 40 back", "1 h 05 out, 45 min back"]

  ridge = ridge_points(svg)
  expect find(svg, "dot").map(dot => (dot.number("cx"), dot.number("cy")))
    == [ridge[463], ridge[200]]
}

test "every landmark has a label, clear of the others and the ground" (
  spots: List<(Kind, u8, u8)>,
) {
  places = List.filled_by(spots.size, at => {
    (kind, meters, letters) = spots[at]
    Landmark(kind, "{at} {"W".repeat(letters)}", place(F64(meters) * 2.0))
  })

  svg = draw(hike_of([2000, 2060, 2010, 2030], 170, places: places), 3)
  signs = find(svg, "sign").map(sign => (sign.number("x"), sign.number("y"), sign.number("width")))
  expect signs.size == places.size + 1

  ridge = ridge_points(svg)
  for at, (left, top, size) in signs {
    expect left > 0.0 and left + size < width
    expect ridge.all(((x, y)) => x < left or x > left + size or y > top + 40.0)
    for (other_left, other_top, other_size) in signs[..at] {
      expect left > other_left + other_size
        or other_left > left + size
        or (top - other_top).abs() > 40.0
    }
  }
}

test "each climb and descent has a bar, which says as much as fits" {
  svg = draw(hike_of(List.filled_by(61, at => 2000 + 10 * min(at, 114 - at)), 100), 3)
  expect find(svg, "on-climb").map(caption => caption.text) == ["↑ 568 m in 5.7 km"]
  expect find(svg, "on-descent").map(caption => caption.text) == ["↓28"]
  expect find(svg, "descent")[0].number("x") == ridge_points(svg)[570].0
}

test "a bump gets no bar of its own" {
  svg = draw(hike_of([2000, 2009, 2000], 1000), 3)
  expect find(svg, "climb").is_empty()
  expect find(svg, "on-level").map(caption => caption.text) == ["level for 2.0 km"]
}
