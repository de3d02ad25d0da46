// Generated phrases for the tests. There are few characters, so that they often repeat, and their
// boxes are as different as the font allows.
import unicode
import ./font
import ./layout { Phrase }

// A character that a test can generate.
pub trait Spelled { spelling(self) -> Str }

pub fn text_of<T: Spelled>(chars: [T]) -> Text { chars.map(char => char.spelling()).join("") }

pub table SampleChar | text: Str {
  wide               | "W"
  capital            | "A"
  narrow             | "i"
  descending         | "g"
  low                | ","
  high               | "'"
  space              | " "
  new_line           | "\n"
}

pub SampleChar is Spelled {
  fn spelling(self) -> Str { @text }
}

// Planning is slow for hundreds of letters, so those sizes are left to the scripts in test/.
pub type SampleChars = List<SampleChar> where it.size <= 48

pub fn phrase(text: Str) -> Phrase { layout.typeset(text, 20) }

pub fn puzzle(text: Str) -> Phrase { layout.typeset(text, 20, :puzzle) }

// Letters in both cases. A capital may be wider, narrower, taller or off to one side.
pub table PuzzleChar | text: Str {
  small_i            | "i"
  capital_i          | "I"
  small_m            | "m"
  capital_m          | "M"
  small_g            | "g"
  capital_g          | "G"
  small_accented     | "ĩ"
  capital_accented   | "Ĩ"
  digit              | "7"
  low                | ","
  high               | "'"
  space              | " "
  new_line           | "\n"
}

pub PuzzleChar is Spelled {
  fn spelling(self) -> Str { @text }
}

pub type PuzzleChars = List<PuzzleChar> where it.size <= 48

// Every character in Unicode that can reach the font, and that the font accepts. A phrase is
// composed first, so that the angstrom sign, for one, comes as Å.
pub fn alphabet() -> List<Char> {
  var chars = List<Char>()
  for code in 0..=0x10ffff {
    char = Char.of(u32(code)) else continue
    if font.glyph(char) is not none and unicode.nfc("{char}") == "{char}" { chars.push(char) }
  }

  chars
}
