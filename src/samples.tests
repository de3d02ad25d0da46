// Generated phrases for the tests. There are few characters, so that they often repeat, and their
// boxes are as different as the font allows.
import ./layout { Phrase }

pub table Key | text: Str {
  wide        | "W"
  capital     | "A"
  narrow      | "i"
  descending  | "g"
  low         | ","
  high        | "'"
  space       | " "
  new_line    | "\n"
}

// Planning is slow for hundreds of letters, so test/large.sh tries that size just once.
pub type Keys = List<Key> where it.size <= 48

pub fn typed(keys: [Key]) -> Text { keys.map(key => key.text).join("") }

pub fn phrase(text: Str) -> Phrase { layout.typeset(text, 20) }
