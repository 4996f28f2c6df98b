// What the tests expect the command to print. None of it comes from the code that it checks.
import server/scenarios { CommandResult }

// A round trip here takes as long in reverse.
pub type Way = one_way(out: Text, back: Text) | round_trip(time: Text, quicker_from_km: Text)

// The text of a hike that's all one climb, one descent or one level stretch. With no `advice`,
// there's time for all of it in 4 hours.
pub data Summary {
  title: Text = "Hike",
  km: Text,
  from: Int = 2000,
  to: Int = 2000,
  landmarks: List<Text> = [],
  way: Way,
  advice: Text? = none,
}

pub fn Summary.text(self) -> Text {
  (ascent, descent) = (max(@to - @from, 0), max(@from - @to, 0))
  (trend, change) = match (ascent, descent) {
    (0, 0) => ("level", "0")
    (_, 0) => ("climb", "+{ascent}")
    else => ("descent", "-{descent}")
  }

  var lines: List<Text> = [
    @title,
    "{@km} km, from {@from} m to {@to} m, with {ascent} m of ascent and {descent} m of descent",
    "{trend.pad_end(7)}{change.pad_start(6)} m  0.0 km to {@km} km",
  ]
  lines.extend(@landmarks)
  match @way {
    :one_way(out, back) => {
      lines.push("End at {@km} km: {out} out, {back} back")
      lines.push(@advice else "Half day (4 h): there's time for the whole way and back.")
    }
    :round_trip(time, quicker_from_km) => {
      lines.push("Round trip: {time}, or {time} in reverse")
      lines.push("Quicker to walk on from {quicker_from_km} km")
      lines.push(@advice else "Half day (4 h): there's time for the whole round trip.")
    }
  }

  lines.join("\n  ") + "\n"
}

pub fn Summary.printed(self, warnings: Str = "") -> CommandResult {
  CommandResult { stdout: @text(), stderr: warnings }
}

// A one-way hike at 2000 m.
pub fn level(km: Str, each_way: Str) -> Summary {
  Summary { km, way: :one_way(each_way, each_way) }
}

pub const steady_climb_summary = Summary { km: "1.2", to: 2120, way: :one_way("30 min", "20 min") }

pub fn refusal(message: Str, warnings: Str = "") -> CommandResult {
  CommandResult { exit_code: 1, stderr: "{warnings}hike-cards: {message}\n" }
}

pub const goes_nowhere = "a.gpx: the track never leaves its start"

pub fn stray_warning(count: Int) -> Text {
  "hike-cards: a.gpx: left out {count.with_noun("stray point", "stray points")}\n"
}

pub fn leap_warning(count: Int, from: Str, to: Str) -> Text {
  leaps = count.with_noun("leap", "leaps")
  "hike-cards: a.gpx: check the card: it counts {leaps} as walking, the first from {from} to {to}\n"
}

pub fn break_warning(count: Int, longest: Str, file: Str = "a.gpx") -> Text {
  breaks = "{count.with_noun("break", "breaks")} in the recording"
  "hike-cards: {file}: check the card: it counts {breaks} as walking, the longest {longest} km\n"
}

pub const way_out_warning =
  "hike-cards: a.gpx: the walk is there and back, so its card shows only the way out\n"
