// Says which names are so alike that they may be one well's.

const invisible: [Char; 6] = ['\u{ad}', '\u{200b}', '\u{200c}', '\u{200d}', '\u{2060}', '\u{feff}']

// Adds a name's key to the text. Two names are alike if their keys are equal. A key has no
// invisible characters, no capitals from A to Z, and just one space between words.
pub fn add_key(edit text: Text, name: Str) {
  start = text.size
  var has_gap = false
  for c in name.chars {
    if invisible.has(c) { continue }
    if c.is_space() {
      has_gap = text.size > start
      continue
    }

    if has_gap { text.push(' ') }
    text.push_char(c.lower_ascii())
    has_gap = false
  }
}

pub fn key_of(name: Str) -> Text {
  var key = ""
  add_key(edit key, name)
  key
}
