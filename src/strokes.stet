// The shapes of the letters, as SVG paths made of moves (M), lines (L) and quadratic curves (Q).
//
// Here y grows upward from the baseline. Small letters reach 48, capitals 70 and descenders -20.
// The pen is round, so a line from a point to itself is a dot.

pub table of_letter(char: Char) -> Str? {
  'A'  => "M 0 0 L 27 70 L 54 0 M 9 22 L 45 22"
  'B'  => "M 0 37 L 20 37 Q 38 37 38 54 Q 38 70 20 70 L 0 70 L 0 0 L 22 0 Q 42 0 42 19 Q 42 37 20 37"
  'C'  => "M 52 60 Q 45 70 31 70 Q 0 70 0 35 Q 0 0 31 0 Q 45 0 52 10"
  'D'  => "M 0 0 L 0 70 L 16 70 Q 50 70 50 35 Q 50 0 16 0 L 0 0"
  'E'  => "M 40 70 L 0 70 L 0 0 L 40 0 M 0 36 L 34 36"
  'F'  => "M 39 70 L 0 70 L 0 0 M 0 35 L 33 35"
  'G'  => "M 51 61 Q 44 70 31 70 Q 0 70 0 35 Q 0 0 29 0 Q 54 0 54 26 L 54 33 L 32 33"
  'H'  => "M 0 70 L 0 0 M 47 70 L 47 0 M 0 36 L 47 36"
  'I'  => "M 0 70 L 24 70 M 12 70 L 12 0 M 0 0 L 24 0"
  'J'  => "M 34 70 L 34 20 Q 34 0 16 0 Q 4 0 0 11"
  'K'  => "M 0 70 L 0 0 M 42 70 L 0 26 M 15 41 L 45 0"
  'L'  => "M 0 70 L 0 0 L 38 0"
  'M'  => "M 0 0 L 0 70 L 30 20 L 60 70 L 60 0"
  'N'  => "M 0 0 L 0 70 L 48 0 L 48 70"
  'O'  => "M 30 70 Q 0 70 0 35 Q 0 0 30 0 Q 60 0 60 35 Q 60 70 30 70"
  'P'  => "M 0 0 L 0 70 L 21 70 Q 42 70 42 50 Q 42 30 21 30 L 0 30"
  'Q'  => "M 30 70 Q 0 70 0 35 Q 0 0 30 0 Q 60 0 60 35 Q 60 70 30 70 M 37 19 L 60 -4"
  'R'  => "M 0 0 L 0 70 L 21 70 Q 42 70 42 51 Q 42 32 21 32 L 0 32 M 22 32 L 44 0"
  'S'  => "M 41 62 Q 35 70 22 70 Q 2 70 2 53 Q 2 41 22 36 Q 43 31 43 18 Q 43 0 21 0 Q 7 0 0 10"
  'T'  => "M 0 70 L 50 70 M 25 70 L 25 0"
  'U'  => "M 0 70 L 0 26 Q 0 0 24 0 Q 48 0 48 26 L 48 70"
  'V'  => "M 0 70 L 26 0 L 52 70"
  'W'  => "M 0 70 L 18 0 L 38 58 L 58 0 L 76 70"
  'X'  => "M 1 70 L 48 0 M 47 70 L 0 0"
  'Y'  => "M 0 70 L 25 32 L 50 70 M 25 32 L 25 0"
  'Z'  => "M 2 70 L 45 70 L 0 0 L 46 0"
  'a'  => "M 38 48 L 38 0 M 38 24 Q 38 48 19 48 Q 0 48 0 24 Q 0 0 19 0 Q 38 0 38 24"
  'b'  => "M 0 70 L 0 0 M 0 24 Q 0 48 19 48 Q 38 48 38 24 Q 38 0 19 0 Q 0 0 0 24"
  'c'  => "M 35 41 Q 30 48 21 48 Q 0 48 0 24 Q 0 0 21 0 Q 30 0 35 7"
  'd'  => "M 38 70 L 38 0 M 38 24 Q 38 48 19 48 Q 0 48 0 24 Q 0 0 19 0 Q 38 0 38 24"
  'e'  => "M 0 25 L 38 25 Q 38 48 19 48 Q 0 48 0 24 Q 0 0 21 0 Q 30 0 35 5"
  'f'  => "M 28 69 Q 25 70 22 70 Q 9 70 9 55 L 9 0 M 0 46 L 26 46"
  'g'  => "M 38 48 L 38 0 Q 38 -20 19 -20 Q 9 -20 4 -15 M 38 25 Q 38 48 19 48 Q 0 48 0 25 Q 0 2 19 2 Q 38 2 38 25"
  'h'  => "M 0 70 L 0 0 M 0 27 Q 0 48 19 48 Q 35 48 35 30 L 35 0"
  'i'  => "M 0 48 L 0 0 M 0 68 L 0 67"
  'j'  => "M 14 48 L 14 -7 Q 14 -20 0 -20 M 14 68 L 14 67"
  'k'  => "M 0 70 L 0 0 M 31 48 L 0 18 M 12 29 L 34 0"
  'l'  => "M 0 70 L 0 12 Q 0 0 11 0"
  'm'  => "M 0 48 L 0 0 M 0 29 Q 0 48 16 48 Q 30 48 30 31 L 30 0 M 30 29 Q 30 48 46 48 Q 60 48 60 31 L 60 0"
  'n'  => "M 0 48 L 0 0 M 0 27 Q 0 48 19 48 Q 35 48 35 30 L 35 0"
  'o'  => "M 20 48 Q 0 48 0 24 Q 0 0 20 0 Q 40 0 40 24 Q 40 48 20 48"
  'p'  => "M 0 48 L 0 -20 M 0 24 Q 0 48 19 48 Q 38 48 38 24 Q 38 0 19 0 Q 0 0 0 24"
  'q'  => "M 38 48 L 38 -20 M 38 24 Q 38 48 19 48 Q 0 48 0 24 Q 0 0 19 0 Q 38 0 38 24"
  'r'  => "M 0 48 L 0 0 M 0 26 Q 0 48 23 48"
  's'  => "M 30 43 Q 25 48 16 48 Q 1 48 1 36 Q 1 28 16 25 Q 32 22 32 12 Q 32 0 16 0 Q 5 0 0 6"
  't'  => "M 9 63 L 9 14 Q 9 0 21 0 Q 24 0 27 1 M 0 47 L 26 47"
  'u'  => "M 35 48 L 35 0 M 35 21 Q 35 0 16 0 Q 0 0 0 18 L 0 48"
  'v'  => "M 0 48 L 19 0 L 38 48"
  'w'  => "M 0 48 L 14 0 L 30 43 L 46 0 L 60 48"
  'x'  => "M 1 48 L 36 0 M 35 48 L 0 0"
  'y'  => "M 0 48 L 20 1 M 38 48 L 16 -10 Q 12 -20 3 -20"
  'z'  => "M 1 48 L 33 48 L 0 0 L 34 0"
  '0'  => "M 21 70 Q 0 70 0 42 L 0 28 Q 0 0 21 0 Q 42 0 42 28 L 42 42 Q 42 70 21 70"
  '1'  => "M 0 56 L 19 70 L 19 0"
  '2'  => "M 1 58 Q 6 70 20 70 Q 39 70 39 52 Q 39 42 28 30 L 0 0 L 41 0"
  '3'  => "M 2 62 Q 8 70 20 70 Q 38 70 38 54 Q 38 37 17 37 Q 41 37 41 19 Q 41 0 20 0 Q 6 0 0 9"
  '4'  => "M 35 0 L 35 70 L 0 19 L 47 19"
  '5'  => "M 37 70 L 7 70 L 3 39 Q 11 44 20 44 Q 41 44 41 22 Q 41 0 19 0 Q 6 0 0 8"
  '6'  => "M 35 67 Q 30 70 25 70 Q 0 70 0 32 L 0 22 Q 0 0 21 0 Q 41 0 41 21 Q 41 42 21 42 Q 0 42 0 22"
  '7'  => "M 0 70 L 41 70 L 13 0"
  '8'  => "M 21 38 Q 3 38 3 54 Q 3 70 21 70 Q 39 70 39 54 Q 39 38 21 38 Q 0 38 0 19 Q 0 0 21 0 Q 42 0 42 19 Q 42 38 21 38"
  '9'  => "M 6 3 Q 11 0 16 0 Q 41 0 41 38 L 41 48 Q 41 70 20 70 Q 0 70 0 49 Q 0 28 20 28 Q 41 28 41 48"
  '.'  => "M 0 1 L 0 0"
  ','  => "M 4 2 L 0 -11"
  ':'  => "M 0 1 L 0 0 M 0 44 L 0 43"
  ';'  => "M 4 2 L 0 -11 M 4 44 L 4 43"
  '!'  => "M 0 70 L 0 22 M 0 1 L 0 0"
  '?'  => "M 0 61 Q 5 70 17 70 Q 34 70 34 55 Q 34 46 25 40 Q 16 34 16 22 M 16 1 L 16 0"
  '\'' => "M 0 70 L 0 54"
  '"'  => "M 0 70 L 0 54 M 16 70 L 16 54"
  '‘'  => "M 0 70 L 5 55"
  '’'  => "M 5 70 L 0 55"
  '“'  => "M 0 70 L 5 55 M 16 70 L 21 55"
  '”'  => "M 5 70 L 0 55 M 21 70 L 16 55"
  '-'  => "M 0 29 L 22 29"
  '–'  => "M 0 29 L 40 29"
  '—'  => "M 0 29 L 72 29"
  '…'  => "M 0 1 L 0 0 M 22 1 L 22 0 M 44 1 L 44 0"
  '_'  => "M 0 -8 L 44 -8"
  '('  => "M 15 74 Q 0 56 0 31 Q 0 6 15 -12"
  ')'  => "M 0 74 Q 15 56 15 31 Q 15 6 0 -12"
  '['  => "M 15 74 L 0 74 L 0 -12 L 15 -12"
  ']'  => "M 0 74 L 15 74 L 15 -12 L 0 -12"
  '{'  => "M 22 74 Q 10 74 10 62 L 10 43 Q 10 31 0 31 Q 10 31 10 19 L 10 0 Q 10 -12 22 -12"
  '}'  => "M 0 74 Q 12 74 12 62 L 12 43 Q 12 31 22 31 Q 12 31 12 19 L 12 0 Q 12 -12 0 -12"
  '/'  => "M 0 -6 L 28 74"
  '\\' => "M 0 74 L 28 -6"
  '|'  => "M 0 74 L 0 -12"
  '&'  => "M 53 0 L 16 43 Q 10 50 10 57 Q 10 70 23 70 Q 36 70 36 57 Q 36 48 19 39 Q 0 30 0 17 Q 0 0 20 0 Q 42 0 50 30"
  '@'  => "M 48 46 L 48 22 Q 48 14 56 14 Q 68 14 68 34 Q 68 66 35 66 Q 0 66 0 30 Q 0 -6 34 -6 L 44 -6 M 48 30 Q 48 46 34 46 Q 20 46 20 30 Q 20 14 34 14 Q 48 14 48 30"
  '#'  => "M 19 68 L 9 2 M 41 68 L 31 2 M 3 47 L 50 47 M 0 23 L 47 23"
  '$'  => "M 39 57 Q 33 64 21 64 Q 2 64 2 50 Q 2 39 21 35 Q 41 31 41 20 Q 41 5 21 5 Q 7 5 0 13 M 21 74 L 21 -6"
  '%'  => "M 8 0 L 54 70 M 11 70 Q 0 70 0 56 Q 0 42 11 42 Q 22 42 22 56 Q 22 70 11 70 M 51 28 Q 40 28 40 14 Q 40 0 51 0 Q 62 0 62 14 Q 62 28 51 28"
  '*'  => "M 15 70 L 15 38 M 0 62 L 30 46 M 30 62 L 0 46"
  '+'  => "M 0 33 L 38 33 M 19 52 L 19 14"
  '='  => "M 0 43 L 38 43 M 0 22 L 38 22"
  '<'  => "M 36 53 L 0 33 L 36 13"
  '>'  => "M 0 53 L 36 33 L 0 13"
  '^'  => "M 0 46 L 16 70 L 32 46"
  '`'  => "M 0 72 L 11 60"
  '~'  => "M 0 29 Q 9 43 20 33 Q 31 23 40 37"
  else => none
}

// An accent above these letters takes the place of their dot.
pub table of_dotless(char: Char) -> Str? {
  'i'  => "M 0 48 L 0 0"
  'j'  => "M 14 48 L 14 -7 Q 14 -20 0 -20"
  else => none
}

// A cedilla would be lost in the tail of a g, so Latvian writes it as this mark above the letter.
pub const turned_comma = "M 4 13 Q -3 9 -3 0"

// These combining marks are centered on x = 0, and stand on y = 0.
pub table of_mark_above(mark: Char) -> Str? {
  '\u{300}' => "M -7 11 L 5 0"                                            // grave
  '\u{301}' => "M 7 11 L -5 0"                                            // acute
  '\u{302}' => "M -12 0 L 0 11 L 12 0"                                    // circumflex
  '\u{303}' => "M -15 2 Q -8 12 0 5 Q 8 -2 15 8"                          // tilde
  '\u{304}' => "M -13 2 L 13 2"                                           // macron
  '\u{308}' => "M -10 3 L -10 2 M 10 3 L 10 2"                            // diaeresis
  '\u{30a}' => "M 0 -1 Q -8 -1 -8 7 Q -8 15 0 15 Q 8 15 8 7 Q 8 -1 0 -1"  // ring
  '\u{30c}' => "M -12 11 L 0 0 L 12 11"                                   // caron
  else      => none
}

// These hang from the baseline.
pub table of_mark_below(mark: Char) -> Str? {
  '\u{327}' => "M 1 0 L 0 -8 Q 8 -9 8 -14 Q 8 -20 -4 -20"  // cedilla
  else      => none
}
