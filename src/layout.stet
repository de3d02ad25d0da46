// Breaks a phrase into lines, and sets each line's letters side by side, centered on x = 0.
part proofs/layout

import unicode
import ./counting { Counting }
import ./font { Pen, Shape }
import ./geometry { Point, Rect }

pub const letter_gap = 7
const space_width = 34

// `x` is where the glyph's origin goes, and `box` is measured from that origin. Letters can pair
// if they have the same `form`.
pub data Letter { char: Char, form: Char, is_counted: Bool, line: Int, x: Int, box: Rect }

pub fn Letter.shape(self) -> Shape { Shape { char: @char, box: @box } }

// Its box, measured from the middle of its line's baseline.
pub fn Letter.place(self) -> Rect { @box.placed(Point { x: @x, y: 0 }) }

pub type Phrase {
  pub readonly text: Text,
  pub readonly counting: Counting,
  pub readonly pen: Pen,
  pub readonly line_count: Int,
  pub readonly letters: List<Letter>,
}
  claim @line_count > 0
  claim every letter in @letters { 0 <= letter.line < @line_count and letter.box.has_area() }
  claim in_reading_order(@letters)

  // Each letter takes up the box that its ink is in.
  claim every letter in @letters { font.glyph(letter.char, @pen)?.box == letter.box }
  claim every letter in @letters { letter.follows(@counting) }

pub spec fn Letter.follows(self, counting: Counting) -> Bool {
  @form == counting.form(@char) and @is_counted == counting.counts(@form)
}

pub data NoGlyph { char: Char }

data Word { spaces_before: Int, chars: [Char] }

// A reader comes to `a` first, and the two don't touch.
pub spec fn reads_before(a: Letter, b: Letter) -> Bool {
  a.line < b.line or (a.line == b.line and a.x + a.box.right < b.x + b.box.left)
}

pub spec fn in_reading_order(letters: [Letter]) -> Bool {
  every j in 0..letters.size {
    every i in 0..j { reads_before(letters[i], letters[j]) }
  }
}

spec fn letters_of(chars: [Char]) -> [Char] { chars.filter(char => char is not ' ' | '\n') }

spec fn without_spaces(chars: [Char]) -> [Char] { chars.filter(char => char != ' ') }

spec fn spelling(letters: [Letter]) -> [Char] { letters.map(letter => letter.char) }

// In characters, of which a letter and its accent are one.
pub fn length(text: Str) -> Int { unicode.nfc(text).char_count() }

// The lines move apart for a change, so a long phrase needs wide lines, or the picture is a tower.
pub fn suitable_width(texts: [Text]) -> Int {
  longest = texts.map(text => length(text)).max() else 0
  max(20, (14 * longest).isqrt())
}

// `width` is in characters. A word that's longer than that gets a line to itself.
pub fn typeset(
  text: Str,
  width: Int,
  counting: Counting = :exact,
  pen: Pen = font.default_pen,
) -> Phrase {
  claim if succeeds { result.counting == counting and result.pen == pen }

  // No letter is lost, added, changed or put out of order.
  claim if succeeds {
    spelling(result.letters) == letters_of(unicode.nfc(text).char_list())
  }

  // A phrase is only refused for a character that the font lacks.
  claim if fails {
    any char in letters_of(unicode.nfc(text).char_list()) { font.glyph(char, pen) is none }
  }

  // An accented letter is one letter, whether it was typed as one character or as two.
  composed = unicode.nfc(text).char_list()
  paragraphs = composed.split_where(char => char == '\n')
  proof paragraphs_keep_letters(composed)
  var lines = List<List<Char>>()
  for at, paragraph in paragraphs {
    invariant lines.size >= at
    invariant lines.flat_map(chars => without_spaces(chars))
      == paragraphs[..at].flat_map(chars => without_spaces(chars))

    lines.append(wrap_evenly(paragraph, width))
  }

  var letters = List<Letter>()
  for number, line in lines {
    invariant spelling(letters) == lines[..number].flat_map(chars => without_spaces(chars))
    invariant in_reading_order(letters)
    invariant every letter in letters {
      0 <= letter.line < number
        and letter.box.has_area()
        and font.glyph(letter.char, pen)?.box == letter.box
        and letter.follows(counting)
    }

    letters.append(set_line(line, number, counting, pen))
  }

  Phrase { text, counting, pen, line_count: lines.size, letters }
}

pub fn Phrase.line(self, number: Int) -> List<Letter> {
  @letters.filter(letter => letter.line == number)
}

// Narrows the lines as far as it can without adding one, so that the last isn't a stub.
fn wrap_evenly(paragraph: [Char], width: Int) -> List<List<Char>> {
  claim result.size > 0
  claim result.flat_map(chars => without_spaces(chars)) == without_spaces(paragraph)

  words = split_words(paragraph)
  var lines = wrap(words, width)
  for narrower in reverse 1..min(width, paragraph.size) {
    tighter = wrap(words, narrower)
    if tighter.size > lines.size { break }
    lines = tighter
  }

  lines
}

fn split_words(paragraph: [Char]) -> List<Word> {
  claim result.flat_map(word => without_spaces(word.chars)) == without_spaces(paragraph)

  var words = List<Word>(), spaces_before = 0
  pieces = paragraph.split_where(char => char == ' ')
  proof words_keep_letters(paragraph)
  for at, chars in pieces {
    invariant words.flat_map(word => without_spaces(word.chars))
      == pieces[..at].flat_map(piece => without_spaces(piece))

    if not chars.is_empty() {
      words.push(Word { spaces_before, chars })
      spaces_before = 0
    }

    spaces_before += 1
  }

  words
}

fn wrap(words: [Word], width: Int) -> List<List<Char>> {
  claim result.size > 0
  claim result.flat_map(chars => without_spaces(chars))
    == words.flat_map(word => without_spaces(word.chars))

  var lines = List<List<Char>>(), line = List<Char>()
  for at, word in words {
    invariant lines.flat_map(chars => without_spaces(chars)) + without_spaces(line)
      == words[..at].flat_map(done => without_spaces(done.chars))

    if line.size + word.spaces_before + word.chars.size > width and not line.is_empty() {
      lines.push(replace(edit line, []))
    }

    if not line.is_empty() { line.grow_by(word.spaces_before, ' ') }
    line.extend(word.chars)
  }

  lines.push(line)
  lines
}

fn set_line(chars: [Char], line: Int, counting: Counting, pen: Pen) -> List<Letter> {
  claim if succeeds {
    spelling(result) == without_spaces(chars) and in_reading_order(result)
  }

  claim if succeeds {
    every letter in result {
      letter.line == line
        and letter.box.has_area()
        and font.glyph(letter.char, pen)?.box == letter.box
        and letter.follows(counting)
    }
  }

  claim if fails {
    any char in without_spaces(chars) { font.glyph(char, pen) is none }
  }

  var letters = List<Letter>(), left = 0
  for at, char in chars {
    invariant spelling(letters) == without_spaces(chars[..at]) and in_reading_order(letters)
    invariant every letter in letters {
      letter.line == line
        and letter.x + letter.box.right < left
        and letter.box.has_area()
        and font.glyph(letter.char, pen)?.box == letter.box
        and letter.follows(counting)
    }

    if char == ' ' {
      left += space_width
      continue
    }

    box = font.glyph(char, pen)?.box else fail NoGlyph { char }
    form = counting.form(char)
    letters.push(Letter {
      char,
      form,
      is_counted: counting.counts(form),
      line,
      x: left - box.left,
      box,
    })

    left += box.width() + letter_gap
  }

  middle = (left - letter_gap) / 2
  letters.map(letter => Letter { ..letter, x: letter.x - middle })
}
