// Which characters count toward an anagram, and which count as the same one.
import unicode

// Puzzlers ignore case and marks. A mark is anything that isn't a letter or a digit.
pub type Counting = exact | puzzle

// Two characters are one letter if they have the same form. A letter like ǰ has no capital, and is
// its own form.
pub fn Counting.form(self, char: Char) -> Char {
  claim if self is :exact { result == char }

  match self {
    :exact => char
    :puzzle => unicode.upper_char(char)
  }
}

pub fn Counting.counts(self, form: Char) -> Bool {
  claim if self is :exact { result }

  match self {
    :exact => true
    :puzzle => unicode.is_letter(form) or form.is_digit()
  }
}
