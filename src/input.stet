// Makes the command's arguments into phrases, or says why one can't be drawn.
import system
import unicode
import ./counting { Counting }
import ./font { Pen }
import ./layout { Phrase }

// If `width` is none, one is chosen to suit the longest phrase.
pub data Style { is_in_capitals: Bool, width: Int?, counting: Counting, pen: Pen }

// The phrases are numbered from 1.
pub type Refusal = not_utf8(number: Int) | no_glyph(number: Int, char: Char)

// If several arguments can't be drawn, the first of them is refused, whatever its fault.
pub fn to_phrases(arguments: [Text], style: Style) -> List<Phrase> {
  texts = arguments.map(argument => text_to_draw(argument, style))
  width = style.width else layout.suitable_width(texts.filter_map(text => text))
  var phrases = List<Phrase>()
  for at, text in texts {
    valid = text else fail Refusal.not_utf8(at + 1)
    phrases.push(layout.typeset(valid, width, style.counting, style.pen) catch e {
      fail Refusal.no_glyph(at + 1, e.char)
    })
  }

  phrases
}

// Returns none if the argument isn't UTF-8.
fn text_to_draw(argument: Str, style: Style) -> Text? {
  if system.raw_name_bytes(argument).utf8() is none { return none }
  text = plain(argument)
  if style.is_in_capitals { unicode.upper(text) } else { text }
}

// Pasted text as it would be typed: with ordinary spaces and newlines, and no newline at its end.
fn plain(pasted: Str) -> Text {
  var text = pasted.replace("\r\n", "\n").replace("\r", "\n")
  for space in ["\t", "\u{a0}", "\u{202f}"] { text = text.replace(space, " ") }
  while text.ends_with("\n") { _ = text.pop() }
  text
}

pub fn Refusal.message(self) -> Text {
  match self {
    :not_utf8(number) => "phrase {number} isn't UTF-8"
    :no_glyph(number, char) => "phrase {number}: the font has no {describe(char)}"
  }
}

fn describe(char: Char) -> Text {
  code = "U+{Int(char).hex(4).upper_ascii()}"
  if char.is_unsafe_to_print() or char.is_space() { code } else { "{char} ({code})" }
}
