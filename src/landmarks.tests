import random
import ./walks { on_the_flat, place, route_through }

// The meters from the start, to the nearest 50, at which the route passes the landmarks.
fn passed_at(route: Profile, landmarks: [Landmark]) -> List<Int> {
  along(route, landmarks).map(passing => (passing.point * route.step + 2500) / 5000 * 50)
}

fn spring(north: F64, east: F64) -> Landmark { Landmark(:spring, "", place(north, east)) }

test "landmarks beside the route are found in order, and distant ones aren't" {
  route = route_through(on_the_flat([(0, 0), (2000, 0)]))
  springs = [spring(1500.0, 95.0), spring(900.0, 120.0), spring(-20.0, 0.0), spring(2000.0, 0.0)]
  expect passed_at(route, springs) == [0, 1500, 2000]
}

test "a route that comes back passes a landmark twice, but a switchback doesn't" {
  there_and_back = route_through(on_the_flat([(0, 0), (1000, 0), (0, 0)]))
  expect passed_at(there_and_back, [spring(300.0, 10.0)]) == [300, 1700]
  switchback = route_through(on_the_flat([(0, 0), (450, 0), (450, 50), (0, 50)]))
  expect passed_at(switchback, [spring(300.0, 60.0)]) == [650]
}

test "a landmark that's given twice is passed once" {
  route = route_through(on_the_flat([(0, 0), (2000, 0)]))
  bridge = Landmark(:bridge, "", place(500.0))
  expect passed_at(route, [spring(500.0, 0.0), spring(510.0, 5.0), bridge]) == [500, 500]
}

test "a landmark is only left out for a twin that has a label" {
  route = route_through(on_the_flat([(0, 0), (2000, 0)]))
  expect passed_at(route, [spring(500.0, 150.0), spring(500.0, 60.0)]) == [500]
  expect passed_at(route, [500.0, 575.0, 650.0].map(north => spring(north, 0.0))) == [500, 650]
}

test "every landmark on the way has a label near it, and none has two" (seed: u64) {
  var rng = random.new(seed)
  spots = List.filled_by(12, _ => (Kind.all[rng.below(2)], rng.below(600), rng.below(200)))
  given = spots.map(((kind, north, east)) => Landmark(kind, "", place(F64(north), F64(east))))
  labels = along(route_through(on_the_flat([(0, 0), (600, 0)])), given).map(found => found.landmark)

  for at, landmark in given {
    nearby = labels.count(label => {
      label.kind == landmark.kind and label.position.distance_to(landmark.position) <= 100.0
    })

    (_, _, east) = spots[at]
    if east <= 100 { expect nearby >= 1 }
    if labels.has(landmark) { expect nearby == 1 and east <= 105 }
  }
}

test "a kind is a whole word, in English or Georgian" {
  expect kind_in("Spring (below the pass)") == :spring
  expect kind_in("ჭაუხის უღელტეხილი") == :pass
  expect kind_in("Compass rock") is none
}

test "a phone's quotes, dashes and capitals don't hide a kind" {
  expect kind_in("„ძველი ხიდი“") == :bridge
  expect kind_in("“Devil’s Bridge”") == :bridge
  expect kind_in("Pass—3338 m") == :pass
  expect kind_in("Cold\u{a0}spring💧") == :spring
  expect kind_in("ᲬᲧᲐᲠᲝ") == :spring
  expect kind_in("Passé ხიდისთავი") is none
}

fn refusal(text: Str) -> Text {
  _ = read_list(text) catch e { return "{e.line}: {e.message}" }
  "accepted"
}

test "a list may come from a spreadsheet" {
  list =
    read_list("\u{feff}Name;Kind;Lat;Lon\r\n\"Old; wet\";Bridge;42.6;44.6\r\n;წყარო;42.6;44.6\r\n")
  expect list.map(landmark => (landmark.kind.name, landmark.name[..]))
    == [("bridge", "Old; wet"), ("spring", "Spring")]
  expect list[0].position == place(0.0)
}

test "a mistake in a list is refused, with its line" {
  expect refusal("kind,name\n") == "1: expected the columns kind, name, lat and lon"
  expect refusal("kind,name,lat,lon\npass,A,1,2\nlake,B,1,2")
    == "3: expected spring, bridge or pass"
  expect refusal("kind,name,lat,lon\npass,A,north,2")
    == "2: expected a lat from -90 to 90 and a lon from -180 to 180"
  expect refusal("kind,name,lat,lon\npass,A,1").starts_with("2: ")
}

// Up to 30 rows, each with any number of cells that are empty or spaces.
fn draw_empty_rows(edit rng: random.Rng, separator: Str) -> List<Text> {
  blanks = ["", " ", "\u{a0}", `""`, `"  "`]
  List.filled_by([0, 1, 2, 30][rng.below(4)], _ => {
    List.filled_by(1 + rng.below(6), _ => blanks[rng.below(blanks.size)]).join(separator)
  })
}

test "a list is the same with decimal commas or empty rows as without" (seed: u64) {
  var rng = random.new(seed)
  (separator, line_end) = (each(",", ";", "\t", "|"), ["\n", "\r\n"][rng.below(2)])
  rows = [
    ["kind", "name", "lat", "lon"],
    ["spring", "Cold, clear, sweet, free", "42.6026980", " 44.6 "],
    ["bridge", "", "-0.5", "44"],
    ["pass", "3,5 km; left", "42.61", "-44.625"],
  ]
  var lines = draw_empty_rows(edit rng, separator)
  for row in rows {
    cells = row.map(text => text.replace(".", [".", ","][rng.below(2)]))
    quoted = cells.map(text => if text.contains(separator) { "\"{text}\"" } else { text })
    lines.push(quoted.join(separator))
    lines.append(draw_empty_rows(edit rng, separator))
  }

  plain = read_list(rows.map(row => row.join("\t")).join("\n"))
  expect plain.size == 3 and read_list(lines.join(line_end)) == plain

  lines.push(["", "Lake", "", ""].join(separator))
  expect refusal(lines.join(line_end)) == "{lines.size}: expected spring, bridge or pass"
}

test "a number has at most one decimal mark" {
  number = each("42,6.1", "4.2,6", "42,6,1", "42,,6", "42.6,", ",")
  expect refusal("kind;name;lat;lon\npass;A;{each("{number};44", "42;{number}")}")
    == "2: expected a lat from -90 to 90 and a lon from -180 to 180"
}

test "a bad header or a row of the wrong length is refused, below empty rows too" {
  (above, line) = each(("", 1), (";;;\n \n", 3))
  expect refusal("{above}kind;name;lat") == "{line}: expected the columns kind, name, lat and lon"
  expect refusal("{above}kind;name;lat;lon; Lat") == "{line}: two columns have the same name"
  expect refusal("{above}kind;name;lat;lon;;\npass;A;1;2;;") == "accepted"
  expect refusal("{above}kind;name;lat;lon\npass;A;{each("1", "42;6;44;6")}")
    == "{line + 1}: a row has a different number of cells than the header"
}
