import ./samples { SampleChar, text_of }

// Reads the lines back from where the letters stand, taking each wide gap for spaces.
fn read_back(phrase: Phrase) -> List<Text> {
  List.filled_by(phrase.line_count, number => {
    letters = phrase.line(number)
    var text = ""
    for at, letter in letters {
      if at > 0 {
        gap = letter.x + letter.box.left - (letters[at - 1].x + letters[at - 1].box.right)
        expect gap > 0
        text.add(" ".repeat(gap / space_width))
      }

      text.push_char(letter.char)
    }

    text
  })
}

expect read_back(typeset("LEMON", 20)) == ["LEMON"]
expect read_back(typeset("", 20)) == [""]
expect read_back(typeset("  two  spaces ", 20)) == ["two  spaces"]
expect read_back(typeset("one\n\nthree", 20)) == ["one", "", "three"]
expect read_back(typeset("an extraordinary day", 5)) == ["an", "extraordinary", "day"]
expect read_back(typeset("to be or not to be", 16)) == ["to be or", "not to be"]
expect read_back(typeset("cafe\u{301}", 20)) == ["café"]
expect typeset("a 猫", 20) fails NoGlyph { char: '猫' }

expect suitable_width(["LEMON"]) == 20
expect suitable_width(["LEMON", "word ".repeat(25)]) == 41

test "a line is centered" {
  letters = typeset("Will", 20).letters
  expect (letters[0].x + letters[0].box.left + letters[3].x + letters[3].box.right).abs() <= 1
}

table Sample | text: Str {
  short      | "I"
  middling   | "jay,"
  long       | "Wimbledon"
}

test "wrapping keeps every word, in order, and only a lone word overflows" (
  words: List<Sample>,
  extra_width: u8,
) {
  text = words.map(word => word.text).join(" ")
  width = 1 + Int(extra_width) % 30
  lines = read_back(typeset(text, width))
  expect lines.join(" ") == text
  expect lines.all(line => line.size <= width or not line.has(' '))
}

test "a line breaks at each newline, and otherwise only at spaces, and keeps its other spaces" (
  chars: List<SampleChar>,
  extra_width: u8,
) {
  text = text_of(chars)
  var unread = read_back(typeset(text, 1 + Int(extra_width) % 12))
  for paragraph in text.split('\n') {
    var rest = paragraph.trim()
    loop {
      line = unread.remove(0)
      expect rest == line or (rest.starts_with("{line} ") and not line.is_empty())
      rest = rest[line.size..].trim()
      if rest.is_empty() { break }
    }
  }

  expect unread.is_empty()
}

test "lines break at the same words whatever the pen" (
  chars: List<SampleChar>,
  extra_width: u8,
  pen: Pen,
) {
  (text, width) = (text_of(chars), 1 + Int(extra_width) % 12)
  expect read_back(typeset(text, width, pen: pen)) == read_back(typeset(text, width))
}

test "accents that are typed separately don't widen the lines" {
  expect suitable_width(["e\u{301}te\u{301} ".repeat(7)]) == suitable_width(["été ".repeat(7)])
}
