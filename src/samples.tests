// Generated phrases for the tests. There are few characters, so that they often repeat, and their
// boxes are as different as the font allows.
import ./layout { Phrase }

pub table Key | text: Str {
  wide        | "W"
  capital     | "A"
  narrow      | "i"
  descending  | "g"
  low         | ","
  high        | "'"
  space       | " "
  new_line    | "\n"
}

pub fn typed(keys: [Key]) -> Text { keys.map(key => key.text).join("") }

pub fn phrase(text: Str) -> Phrase { layout.typeset(text, 20) }
