import random
import tasks
import ./landmarks { Kind }

const sample = """
  <?xml version="1.0" encoding="UTF-8"?>
  <!-- <trkpt> in a comment -->
  <gpx version="1.1" xmlns="http://www.topografix.com/GPX/1/1">
    <metadata><name>Export</name><author><name>Nino</name></author></metadata>
    <trk>
      <name>Juta &amp;
        <![CDATA[<ჭაუხი>]]></name>
      <trkseg>
        <trkpt lat="42.6" lon="44.6"/>
        <trkpt lon='44.6' lat = '42.61'>
          <ele> 2150.456 </ele><time>2026-07-01T10:00:00+04:00</time>
          <extensions><ele>1</ele></extensions>
        </trkpt>
      </trkseg>
      <trkseg><trkpt lat="42.62" lon="44.6"><ele>-3</ele></trkpt></trkseg>
    </trk>
  </gpx>
  """

fn refusal(source: Str) -> Text {
  _ = read(source) catch e { return "{e.line}: {e.message}" }
  "accepted"
}

test "a recording has its track's name and the points of every segment" {
  recording = read(sample)
  expect recording.title == "Juta & <ჭაუხი>"
  expect recording.points_without_height == 1
  expect recording.fixes.map(fix => fix.height) == [215_046, -300]
  expect recording.fixes.map(fix => fix.time) == [time.parse("2026-07-01T06:00:00Z"), none]
  expect recording.fixes[0].position == Position.from_degrees(42.61, 44.6)
}

test "a track with no name takes the file's" {
  expect read("<gpx><metadata><name>A</name></metadata><trk><name> </name></trk></gpx>").title
    == "A"
  expect read("<gpx><name>A</name><trk/></gpx>").title == "A"
  expect read("<gpx/>").title is none
}

test "a waypoint's kind comes from its type, its symbol or else its name" {
  waypoints = [
    "<name>Pass road</name><sym>Bridge</sym><type>spring</type>",
    "<name>Pass road</name><sym>Bridge</sym><type>user</type>",
    "<name>Pass road</name><sym>Flag</sym>",
    "<name>Lunch</name>",
  ]
  source = waypoints.map(inside => "<wpt lat='42' lon='44'>{inside}</wpt>").join("")
  recording = read("<gpx>{source}</gpx>")
  expect recording.landmarks.map(landmark => landmark.kind) == [:spring, :bridge, :pass]
  expect recording.other_waypoints == ["Lunch"]
}

const singulars: List<Text> = ["spring", "Bridge", "pass", "წყარო", "ხიდი", "უღელტეხილი"]
const plurals: List<Text> = ["Springs", "bridges", "PASSES", "წყაროები", "ხიდები", "უღელტეხილები"]

// The kind of the first of the words that's one of these names.
fn first_named(words: [Text], names: [Text]) -> Kind? {
  Kind.all[(try words.filter_map(word => names.find(word)).first()) % 3]
}

test "a plural names a kind just when no singular does, as a waypoint or listed" (seed: u64) {
  var rng = random.new(seed)
  choices = singulars + plurals + List.filled(12, "old") + ["compasses", "passe", "bridgees"]
  words = List.filled_by(6, _ => choices[rng.below(choices.size)])
  expected = first_named(words, singulars) else first_named(words, plurals)

  pairs = words.chunks(2).map(pair => pair.join(" "))
  var children: List<Text> = [
    "<type>{pairs[0]}</type>",
    "<sym>{pairs[1]}</sym>",
    "<name>{pairs[2]}</name>",
  ]
  rng.shuffle(edit children)
  recording = read("<gpx><wpt lat='42' lon='44'>{children.join("")}</wpt></gpx>")
  expect recording.landmarks.first()?.kind == expected

  listed = landmarks.read_list("kind,name,lat,lon\n{words.join(" ")},Pass,42,44") catch _ { [] }
  expect listed.first()?.kind == expected
}

test "GPX's own elements may have a namespace prefix" {
  point = "<g:trkpt lat='42' lon='44'><g:ele>5</g:ele><other:ele>7</other:ele></g:trkpt>"
  recording = read("<g:gpx><g:trk><g:trkseg>{point}</g:trkseg></g:trk></g:gpx>")
  expect recording.fixes.map(fix => fix.height) == [500]
}

test "a recording is the same however its XML is spelled" {
  (prefix, opening, line_end) = (each("", "gpx", "ns0"), each("", "\u{feff}"), each("\n", "\r\n"))
  plain = sample.replace("<trk>", "<wpt lat='42' lon='44'><name>Goat Pass</name></wpt><trk>")
  var spelled = opening + plain.replace("\n", line_end).replace("&amp;", each("&amp;", "&#38;"))
  if prefix != "" {
    spelled = spelled.replace("xmlns", "xmlns:{prefix}")
    for start in "gpx metadata author name wpt trk ele time extensions".words() {
      for mark in ["<", "</"] {
        spelled = spelled.replace(mark + start, "{mark}{prefix}:{start}")
      }
    }
  }

  expect read(spelled) == read(plain)
}

test "a time may have a fraction of a second, and needs no zone" {
  expect read(sample.replace(":00+", ":00.000+")) == read(sample)
  expect read(sample.replace("+04:00", "")).fixes[0].time == time.parse("2026-07-01T10:00:00Z")
}

test "a bad value is refused, with its line" {
  for height in ["9001", "-501", "NaN", "1e300", "high", "2150,456"] {
    expect refusal(sample.replace("2150.456", height))
      == "11: expected a height from -500 to 9000 meters"
  }

  expect refusal(sample.replace("42.62", "91"))
    == "15: expected a lat from -90 to 90 and a lon from -180 to 180"
  expect refusal(sample.replace("42.62", "42,62"))
    == "15: expected a lat from -90 to 90 and a lon from -180 to 180"
  expect refusal("<gpx><wpt lat='42' lon='44,6'/></gpx>")
    == "1: expected a lat from -90 to 90 and a lon from -180 to 180"
  expect refusal(sample.replace("T10", " at 10"))
    == "11: expected a time such as 2026-07-01T09:30:00Z"
  expect refusal(sample.replace("</trk>", "</track>")) == "16: expected </trk>"
}

test "a file that's cut short never passes for a shorter hike" {
  for size in 0..sample.size {
    recording = read(sample.first_bytes(size)) catch _ { continue }
    expect recording.fixes.is_empty()
  }
}

test "damage doesn't crash or hang the reader" (position: u16, byte: u8) {
  var damaged = copy sample.bytes
  damaged[Int(position) % damaged.size] = byte
  _ = tasks.isolated(limits: tasks.Limits { cpu: :total(1s) }, () => refusal(damaged.utf8_lossy()))
}
