// SVG text neither wraps nor cuts itself short, so this fits a name into the room that it has.

// Beyond this, squeezed letters get hard to read, and the name is shortened too.
const max_squeeze_percent = 135

// `percent` is the size of the type, compared with that of a feature's name.
pub view Label(name: Str, room: Int, percent: Int = 100, ...text) {
  live capacity = room * 100 / percent
  live shown = shortened(name, @capacity * max_squeeze_percent / 100)
  live length: Int? = if guess_width(@shown) > @capacity { room } else { none }

  <text textLength={@length} lengthAdjust="spacingAndGlyphs" ...>{@shown}</text>
}

table letter_width(letter: Char) -> Int {
  ' ' or '.' or 'f' or 'i' or 'j' or 'l' or 'r' or 't' or 'I' => 5
  'm' or 'w' or 'M' or 'W' => 13
  'A'..='Z'                => 11
  '!'..='\u{7ff}'          => 8
  else                     => 14
}

fn guess_width(name: Str) -> Int { name.chars.list().sum(letter_width) }

// The end of a name is kept, since that's often its version.
fn shortened(name: Str, room: Int) -> Text {
  if guess_width(name) <= room { return name }
  letters = name.chars.list()
  var start = "", end = "…"
  for letter in letters[letters.size - 4..] { end.push_char(letter) }
  for letter in letters {
    if guess_width(start + end) + letter_width(letter) > room { break }
    start.push_char(letter)
  }

  start + end
}

expect shortened("Données privées", 120) == "Données privées"
expect shortened("Transport Layer Security 1.3", 110) == "Transport… 1.3"
