// Estimates how wide text is. The viewer picks the font, so these are for a wide one.
import unicode

fn ems(letter: Char) -> F64 {
  match letter {
    ' ' | 'i' | 'j' | 'l' | 'I' | 'f' | 't' | 'r' | '.' | ',' | '\'' | '·' => 0.42
    'm' | 'w' | 'M' | 'W' | '@' | '%' => 1.08
    'A'..='Z' => 0.8
    '!'..='~' => 0.69
    else => 0.82 * F64(unicode.char_width(letter))
  }
}

// In pixels, for bold text with a font size of `size`.
pub fn width(text: Str, size: F64) -> F64 {
  var total = 0.0
  for letter in text.chars { total += ems(letter) }
  total * size
}

// Cuts the text short, with an ellipsis, if it's wider than `room`.
pub fn shortened(text: Str, size: F64, room: F64) -> Text {
  if width(text, size) <= room { return text }
  var kept = "", used = width("…", size)
  for letter in unicode.graphemes(text) {
    used += width(letter, size)
    if used > room { break }
    kept.add(letter)
  }

  "{kept}…"
}

expect shortened("Log bridge", 10.0, 100.0) == "Log bridge"
expect shortened("ჭაუხის უღელტეხილი", 10.0, 50.0) == "ჭაუხი…"
