import ./samples { alphabet }

// Doesn't use Unicode's tables of case: a letter of the font is an ASCII one, and perhaps an
// accent.
fn without_case(char: Char) -> Text { unicode.nfd("{char}").lower_ascii() }

test "to a puzzler, a character of the font is only the same as itself and its other case" {
  chars = alphabet()
  for a in chars {
    form = Counting.puzzle.form(a)
    expect chars.filter(b => Counting.puzzle.form(b) == form)
      == chars.filter(b => without_case(b) == without_case(a))
    expect chars.has(form) and (unicode.is_lower(form) == "ǰẗẘẙ".char_list().has(a))
  }
}

test "to a puzzler, all of the font counts but these marks" {
  marks = alphabet().filter(char => not Counting.puzzle.counts(Counting.puzzle.form(char)))
  expect marks == "!\"#$%&'()*+,-./:;<=>?@[\\]^_`\{|}~–—‘’“”…".char_list()
}
