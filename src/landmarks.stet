// Springs, bridges and passes, and where a route goes by them.
import csv
import unicode
import ./geo { Position }
import ./profile { Profile }

// A route passes a landmark if it comes within `near` meters. It can pass it again once it has been
// `away` meters from it, so that switchbacks don't repeat a label.
const near = 100.0
const away = 200.0

pub table Kind | title: Str | plural: Str | georgian: Str | georgian_plural: Str {
  spring       | "Spring"   | "springs"   | "წყარო"       | "წყაროები"
  bridge       | "Bridge"   | "bridges"   | "ხიდი"        | "ხიდები"
  pass         | "Pass"     | "passes"    | "უღელტეხილი"  | "უღელტეხილები"
}

pub data Landmark { kind: Kind, name: Text, position: Position }

// `point` is the point of the profile that's nearest to the landmark.
pub data Passing { landmark: Landmark, point: Size }

pub data BadList { line: Int, message: Text }

// Returns the first kind that's a word of the text, in English or Georgian. A plural only counts if
// there's no singular, since "Path passes the bridge" is no pass.
pub fn kind_in(text: Str) -> Kind? {
  lower = unicode.lower(text)
  words = unicode.split_where(lower, c => not unicode.is_letter(c))
  first_kind(words, (kind, word) => word == kind.name or word == kind.georgian)
    else first_kind(words, (kind, word) => word == kind.plural or word == kind.georgian_plural)
}

fn first_kind(words: [Str], is_called: fn(Kind, Str) -> Bool) -> Kind? {
  words.filter_map(word => Kind.all.first_where(kind => is_called(kind, word))).first()
}

// A landmark with no name is called by its kind.
pub fn Landmark.new(kind: Kind, name: Str, position: Position) -> Landmark {
  tidy = unicode.trim(name).words().list().join(" ")
  Landmark { kind, name: if tidy.is_empty() { kind.title } else { tidy }, position }
}

// Reads CSV with the columns kind, name, lat and lon.
pub fn read_list(text: Str) -> List<Landmark> {
  read_rows(text) catch csv.ParseError(e) {
    fail BadList { line: e.line, message: "{e.kind.message()}" }
  }
}

// csv.named_reader would take an empty row for the header, and refuse one of another length.
fn read_rows(text: Str) -> List<Landmark> {
  var rows = csv.reader(text, separator_of(text)), list = List<Landmark>()
  header = read_header(edit rows)
  named = header.filter(name => not name.is_empty())
  if Set.of(named).size < named.size {
    fail csv.ParseError { line: rows.line, kind: :duplicate_column }
  }

  [kind_at, name_at, lat_at, lon_at] = find_columns(header)
    else fail BadList { line: rows.line, message: "expected the columns kind, name, lat and lon" }

  while next_filled_row(edit rows) {
    cells = rows.row
    if cells.size != header.size {
      fail csv.ParseError { line: rows.line, kind: :wrong_cell_count }
    }

    kind = kind_in(cells[kind_at])
      else fail BadList { line: rows.line, message: "expected spring, bridge or pass" }
    position = Position.read(cells[lat_at].replace(",", "."), cells[lon_at].replace(",", "."))
      else fail BadList { line: rows.line, message: geo.bad_position }
    list.push(Landmark(kind, cells[name_at], position))
  }

  list
}

// Empty rows can mislead the guess, so it gives way to a separator that finds more of the columns.
fn separator_of(text: Str) -> csv.Separator {
  separators: List<csv.Separator> = [csv.guess_separator(text), ',', ';', '\t', '|']
  separators.max_by(separator => {
    var rows = csv.reader(text, separator)
    find_columns(read_header(edit rows) catch _ { [] }).size
  }) else panic("there are separators")
}

fn read_header(edit rows: csv.Reader) -> List<Text> {
  if next_filled_row(edit rows) { rows.row.map(name => name.trim().lower_ascii()) } else { [] }
}

// Returns where the header has kind, name, lat and lon, leaving out any that it lacks.
fn find_columns(header: [Text]) -> List<Size> {
  ["kind", "name", "lat", "lon"].filter_map(column => header.find(column))
}

// Moves past any rows whose cells are all empty or spaces. Returns false if no other row is left.
fn next_filled_row(edit rows: csv.Reader) -> Bool {
  while rows.next() {
    if rows.row.any(cell => not unicode.trim(cell).is_empty()) { return true }
  }

  false
}

// Returns each time that the route passes one of the landmarks, in order from the start.
pub fn along(route: Profile, landmarks: [Landmark]) -> List<Passing> {
  var passings = List<Passing>()
  for landmark in landmarks {
    if passings.any(earlier => earlier.landmark.is_same_as(landmark)) { continue }
    for point in closest_points(route, landmark.position) {
      passings.push(Passing { landmark, point })
    }
  }

  passings.sorted_by(passing => passing.point)
}

// A landmark may be both in a recording and in the list.
pub fn Landmark.is_same_as(self, other: Landmark) -> Bool {
  @kind == other.kind and @name == other.name and @position.distance_to(other.position) <= near
}

fn closest_points(route: Profile, place: Position) -> List<Size> {
  // The route's nearest spot may be halfway between two points.
  slack = F64(route.step) / 100.0 / 2.0
  var points = List<Size>(), closest: F64? = none
  for at, position in route.positions {
    distance = place.distance_to(position) - slack
    if distance > away { closest = none }
    if distance > near or (closest is some(best) and best <= distance) { continue }
    if closest is none { points.push(at) } else { points[points.size - 1] = at }
    closest = distance
  }

  points
}
