// The command: reads the recordings, saves a card for each, and prints what each hike is like.
import cli
import io
import system
import time
import unicode
import ./breaks
import ./card
import ./gpx
import ./hike { Hike }
import ./landmarks { Landmark }
import ./profile { Profile }
import ./rests
import ./scale { Exaggeration }
import ./sections { Threshold }
import ./strays
import ./summary
import ./there_and_back
import ./track { Fix }

type Tracks = List<cli.File> where it.size > 0
type HalfDay = Duration where 0s < it <= 24h, "must be more than 0s, and at most 24h"

// Makes an elevation profile card for each recorded hike.
data Options {
  tracks: Tracks,                  // a GPX file for each hike
  out: cli.File,                   // where to save the cards
  landmarks: cli.File?,            // a CSV file with the columns kind, name, lat and lon
  half_day: HalfDay = 4h,          // the time to walk out and back, such as 3h30m
  noise: Threshold = 10,           // the smallest climb or descent that counts
  exaggeration: Exaggeration = 3,  // how much every card stretches heights
  as_recorded: Bool,               // show all of a walk that's there and back
}

Options is cli.Cli {
  tracks as "GPX",
  out as "-o --out FOLDER",
  landmarks as "--landmarks CSV",
  half_day as "--half-day TIME",
  noise as "--noise METERS"
}

// Each case holds the message for the user.
type Failure = bad_input(Text) | write_failed(Text)

// Prints the message on standard error, with any control characters escaped, and returns the code.
fn report(exit_code: u8, message: Str) -> u8 {
  io.report(exit_code, "hike-cards: {system.unquoted_line(message)}")
}

fn warn(message: Str) { _ = report(0, message) }

// The file's name, without its folder or .gpx.
fn stem(file: cli.File) -> Str {
  (whole, after_slash) = file.text().cut_last('/')
  name = after_slash else whole
  (before, extension) = name.cut_last('.')
  if extension is some(ending) and ending.equals_no_case_ascii("gpx") { before } else { name }
}

fn warn_left_out(file: cli.File, reason: Str, names: [Text]) {
  if names.is_empty() { return }
  warn("{file.text()}: left out, {reason}: {names.map(name => "'{name}'").join(", ")}")
}

// A landmark that no hike passes may have a mistake in its position.
fn warn_unpassed(file: cli.File, places: [Landmark], hikes: [Hike]) {
  unpassed = places.filter(place => not hikes.any(walk => walk.passes(place)))
  warn_left_out(file, "as not on the way", unpassed.map(place => place.name))
}

fn warn_no_height(file: cli.File, count: Size) {
  if count == 0 { return }
  warn("{file.text()}: left out {count.with_noun("point", "points")} with no height")
}

fn warn_strays(file: cli.File, count: Size) {
  if count == 0 { return }
  warn("{file.text()}: left out {count.with_noun("stray point", "stray points")}")
}

fn warn_leaps(file: cli.File, fixes: [Fix]) {
  claim if not strays.has_no_leap(fixes) { warn called }

  leaps = strays.leaps(fixes)
  first = leaps.first() else return
  count = leaps.size.with_noun("leap", "leaps")
  times = "from {time_of_leap(fixes[first - 1])} to {time_of_leap(fixes[first])}"
  warn("{file.text()}: check the card: it counts {count} as walking, the first {times}")
}

fn time_of_leap(fix: Fix) -> time.Timestamp {
  time.Timestamp.of(fix.time else panic("a leap has a time at each end"))
}

fn warn_breaks(file: cli.File, fixes: [Fix]) {
  claim if breaks.has_no_break(fixes) { warn never called } else { warn called }

  lengths = breaks.lengths(fixes)
  meters = lengths.max() else return
  count = "{lengths.size.with_noun("break", "breaks")} in the recording"
  longest = "{(meters / 1000.0).to_fixed(1)} km"
  warn("{file.text()}: check the card: it counts {count} as walking, the longest {longest}")
}

fn read_text(file: cli.File) -> Text {
  io.read_text(file.path()) catch e { fail Failure.bad_input("{e.unquoted()}") }
}

fn load_landmarks(file: cli.File) -> List<Landmark> {
  source = read_text(file)
  landmarks.read_list(source) catch e {
    fail Failure.bad_input("{file.text()}: line {e.line}: {e.message}")
  }
}

// Refuses a file that has no point with a height.
fn load_recording(file: cli.File) -> gpx.Recording {
  claim if succeeds { last gpx.read returned parsed and identical(result, parsed) }

  source = read_text(file)
  recording = gpx.read(source) catch e {
    fail Failure.bad_input("{file.text()}: line {e.line}: {e.message}")
  }

  if recording.fixes.is_empty() {
    fail Failure.bad_input("{file.text()}: expected GPX track points with heights")
  }

  warn_no_height(file, recording.points_without_height)
  recording
}

// Takes out the strays and then the rests. Leaps and breaks are judged in between.
fn clean_track(file: cli.File, take recorded: List<Fix>) -> List<Fix> {
  claim before rests.clean(walked) { identical(walked, strays.without_strays(old recorded)[..]) }
  claim before rests.clean(walked) { warn_leaps(fixes: walked) called }
  claim before rests.clean(walked) { warn_breaks(fixes: walked) called }
  claim last rests.clean returned cleaned and identical(result, cleaned)

  count = recorded.size
  fixes = strays.without_strays(recorded)
  warn_strays(file, count - fixes.size)
  warn_leaps(file, fixes)
  warn_breaks(file, fixes)
  rests.clean(fixes)
}

// The profile of a clean track, or of just its way out if it's there and back.
fn route_to_show(file: cli.File, fixes: [Fix], places: [Landmark], as_recorded: Bool) -> Profile {
  // A round trip is shown as one, unless it's cut to its way out.
  claim if succeeds and track.is_round_trip(fixes) { result.is_round_trip() or warn called }

  // Nothing is cut off without a warning, and no landmark is ever lost.
  claim if as_recorded { warn never called }
  claim if succeeds {
    Profile.of(fixes) is some(recorded)
      and if warn called {
        there_and_back.way_out(fixes, recorded, places) is some(way)
          and identical(result, way)
          and there_and_back.loses_no_landmark(result, recorded, places)
      } else {
        identical(result, recorded)
          and (as_recorded or there_and_back.way_out(fixes, recorded, places) is none)
      }
  }

  whole =
    Profile.of(fixes) else fail Failure.bad_input("{file.text()}: the track never leaves its start")
  if as_recorded { return whole }
  out = there_and_back.way_out(fixes, whole, places) else return whole
  warn("{file.text()}: the walk is there and back, so its card shows only the way out")
  out
}

fn load_hike(file: cli.File, listed: [Landmark], options: Options) -> Hike {
  // The hike is made from what's left of the recorded points, and from nothing else.
  claim before clean_track(_, used) {
    last load_recording returned loaded and identical(used, loaded.fixes)
  }

  claim before route_to_show(_, used, _, _) {
    last clean_track returned cleaned and identical(used, cleaned[..])
  }

  claim if succeeds {
    last route_to_show returned made and identical(result.profile, made)
  }

  // A hike is judged by the threshold that was asked for, and is never given a longer half day.
  claim if succeeds {
    result.threshold == options.noise
      and 0 <= options.half_day.seconds() - result.half_day * 60 < 60
  }

  recording = load_recording(file)
  fixes = clean_track(file, take recording.fixes)
  places = recording.landmarks + listed
  route = route_to_show(file, fixes, places, options.as_recorded)
  minutes = options.half_day.seconds() / 60
  walk = Hike(recording.title else stem(file), route, places, options.noise, minutes)
  warn_left_out(file, "as not a spring, bridge or pass", recording.other_waypoints)
  warn_unpassed(file, recording.landmarks, [walk])
  walk
}

// Names are compared without their case, as some disks do.
fn check_card_names(tracks: [cli.File]) {
  var taken = Set<Text>()
  for file in tracks {
    key = unicode.name_key(stem(file))
    if taken.has(key) {
      fail Failure.bad_input("{file.text()}: another hike's card is also called {stem(file)}.svg")
    }

    taken.add(key)
  }
}

fn save_cards(options: Options, hikes: [Hike]) {
  folder = options.out.path()
  io.make_folders(folder)
  for at, file in options.tracks {
    io.save("{folder}/{stem(file)}.svg", card.draw(hikes[at], options.exaggeration))
  }
}

// Every input is read before any card is saved, so a mistake in one leaves the old cards alone.
fn run(options: Options) {
  claim before card.draw(_, exaggeration) { exaggeration == options.exaggeration }
  claim before io.save(_, contents) { last card.draw returned svg and contents == svg.bytes }
  claim never uses files except [files.read, io.make_folders, io.save]

  check_card_names(options.tracks)
  listed = if options.landmarks is some(file) { load_landmarks(file) } else { [] }
  hikes = options.tracks.map(file => load_hike(file, listed, options))
  if options.landmarks is some(file) { warn_unpassed(file, listed, hikes) }

  save_cards(options, hikes) catch e { fail Failure.write_failed("{e.unquoted()}") }
  io.write_stdout(hikes.map(walk => summary.describe(walk)).join("\n")) catch e {
    fail Failure.write_failed("the summary is incomplete: {e.text()}")
  }
}

fn main() -> u8 {
  options = cli.read<Options>("hike-cards") catch e { return cli.report(e) }
  run(options) catch failure {
    return match failure {
      :bad_input(message) => report(1, message)
      :write_failed(message) => report(3, message)
    }
  }

  0
}
