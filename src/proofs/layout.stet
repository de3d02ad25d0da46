part of layout

proof fn paragraphs_keep_letters(chars: [Char]) {
  decreases chars.size
  claim chars.split_where(char => char == '\n').flat_map(piece => without_spaces(piece))
    == letters_of(chars)

  if chars.find_where(char => char == '\n') is some(at) { paragraphs_keep_letters(chars[at + 1..]) }
}

proof fn words_keep_letters(chars: [Char]) {
  decreases chars.size
  claim chars.split_where(char => char == ' ').flat_map(piece => without_spaces(piece))
    == without_spaces(chars)

  if chars.find_where(char => char == ' ') is some(at) {
    (first, rest) = (chars[..at], chars[at + 1..])
    words_keep_letters(rest)
  }
}
