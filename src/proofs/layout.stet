part of layout

proof fn paragraphs_keep_letters(chars: [Char]) {
  decreases chars.size
  claim chars.split_where(char => char == '\n').flat_map(piece => without_spaces(piece))
    == letters_of(chars)

  if chars.find_where(char => char == '\n') is some(at) {
    (first, rest) = (chars[..at], chars[at + 1..])
    paragraphs_keep_letters(rest)
    flat_map_join([first], rest.split_where(char => char == '\n'), piece => without_spaces(piece))
    prove chars == first + ['\n'] + rest
    filter_same(first, char => char != ' ', char => char is not ' ' | '\n')
  } else {
    filter_same(chars, char => char != ' ', char => char is not ' ' | '\n')
  }
}

proof fn words_keep_letters(chars: [Char]) {
  decreases chars.size
  claim chars.split_where(char => char == ' ').flat_map(piece => without_spaces(piece))
    == without_spaces(chars)

  if chars.find_where(char => char == ' ') is some(at) {
    (first, rest) = (chars[..at], chars[at + 1..])
    words_keep_letters(rest)
    flat_map_join([first], rest.split_where(char => char == ' '), piece => without_spaces(piece))
    prove chars == first + [' '] + rest
  }
}
