// Breaks a phrase into lines, and sets each line's letters side by side, centered on x = 0.
import unicode
import ./font
import ./geometry { Rect }

const letter_gap = 7
const space_width = 34

// `x` is where the glyph's origin goes, and `box` is measured from that origin.
pub data Letter { char: Char, line: Int, x: Int, box: Rect }

// The letters are in reading order.
pub data Phrase { text: Text, line_count: Int, letters: List<Letter> }

pub data NoGlyph { char: Char }

data Word { spaces_before: Int, text: Str }

// The lines move apart for a change, so a long phrase needs wide lines, or the picture is a tower.
pub fn suitable_width(texts: [Text]) -> Int {
  longest = texts.map(text => text.char_count()).max() else 0
  max(20, (14 * longest).isqrt())
}

// `width` is in characters. A word that's longer than that gets a line to itself.
pub fn typeset(text: Str, width: Int) -> Phrase {
  // An accented letter is one letter, whether it was typed as one character or as two.
  composed = unicode.nfc(text)
  lines = composed.split('\n').list().flat_map(paragraph => wrap_evenly(paragraph, width))
  var letters = List<Letter>()
  for number, line in lines { letters.append(set_line(line, number)) }
  Phrase { text, line_count: lines.size, letters }
}

pub fn Phrase.line(self, number: Int) -> List<Letter> {
  @letters.filter(letter => letter.line == number)
}

// Narrows the lines as far as it can without adding one, so that the last isn't a stub.
fn wrap_evenly(paragraph: Str, width: Int) -> List<Text> {
  words = split_words(paragraph)
  var lines = wrap(words, width)
  for narrower in reverse 1..min(width, paragraph.char_count()) {
    tighter = wrap(words, narrower)
    if tighter.size > lines.size { break }
    lines = tighter
  }

  lines
}

fn split_words(paragraph: Str) -> List<Word> {
  var words = List<Word>(), spaces_before = 0
  for text in paragraph.split(' ') {
    if not text.is_empty() {
      words.push(Word { spaces_before, text })
      spaces_before = 0
    }

    spaces_before += 1
  }

  words
}

fn wrap(words: [Word], width: Int) -> List<Text> {
  var lines = List<Text>(), line = ""
  for word in words {
    if line.char_count() + word.spaces_before + word.text.char_count() > width
        and not line.is_empty() {
      lines.push(replace(edit line, ""))
    }

    if not line.is_empty() { line.add(" ".repeat(word.spaces_before)) }
    line.add(word.text)
  }

  lines.push(line)
  lines
}

fn set_line(text: Str, line: Int) -> List<Letter> {
  var letters = List<Letter>(), left = 0
  for char in text.chars {
    if char == ' ' {
      left += space_width
      continue
    }

    box = font.glyph(char)?.box else fail NoGlyph { char }
    letters.push(Letter { char, line, x: left - box.left, box })
    left += box.width() + letter_gap
  }

  for edit letter in letters { letter.x -= (left - letter_gap) / 2 }
  letters
}
