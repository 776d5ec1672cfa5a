// SVG text neither wraps nor cuts itself short, so this fits a name into the room that it has.
import ../rules/naming { name_key }

// Beyond this, squeezed letters get hard to read, and the name is shortened too.
const max_squeeze_percent = 135

// `peers` are the names that this one has to be told from, and its `number` does that if the part
// that differs is cut out. `percent` is the size of the type, compared with that of a feature's
// name.
pub view Label(name: Str, number: Str, peers: [Text], room: Int, percent: Int = 100, ...text) {
  live capacity = room * 100 / percent
  live shown = distinct_label(name, number, peers, @capacity * max_squeeze_percent / 100)
  live length: Int? = if guess_width(@shown) > @capacity { room } else { none }

  <text textLength={@length} lengthAdjust="spacingAndGlyphs" ...>{@shown}</text>
}

table letter_width(letter: Char) -> Int {
  ' ' or '.' or 'f' or 'i' or 'j' or 'l' or 'r' or 't' or 'I' => 5
  'm' or 'w' or 'M' or 'W' => 13
  'A'..='Z'                => 11
  '!'..='\u{7ff}'          => 8
  else                     => 14
}

fn guess_width(name: Str) -> Int { name.chars.list().sum(letter_width) }

fn distinct_label(name: Str, number: Str, peers: [Text], room: Int) -> Text {
  short = shortened(name, room)
  if short == name { return short }
  key = name_key(short)
  is_ambiguous = peers.any(peer => peer != name and name_key(shortened(peer, room)) == key)
  if is_ambiguous { shortened("{number} {name}", room) } else { short }
}

// The end of a name is kept, since that's often its version.
fn shortened(name: Str, room: Int) -> Text {
  if guess_width(name) <= room { return name }
  letters = name.chars.list()
  var start = "", end = "…"
  for letter in letters[letters.size - 4..] { end.push_char(letter) }
  for letter in letters {
    if guess_width(start + end) + letter_width(letter) > room { break }
    start.push_char(letter)
  }

  start + end
}

expect shortened("Données privées", 120) == "Données privées"
expect shortened("Transport Layer Security 1.3", 110) == "Transport… 1.3"
