// Reports whether each phrase is an anagram of the next, and if not, what's over or short.
part proofs/anagrams

import ./counting { Counting }
import ./layout { Letter, Phrase }
import ./matching { Matching, count_form }
import ./subsequence

// `spare` is what the earlier phrase has over, and `missing` is what it lacks.
pub data Comparison { count: Int, spare: List<Char>, missing: List<Char> }

pub data Report { text: Text, are_all_anagrams: Bool }

// Compares each phrase with the next, and if there are three or more, the last with the first.
pub fn check(phrases: [Phrase]) -> Report {
  require phrases.size >= 2

  var text = "", are_all_anagrams = true
  for at in 0..if phrases.size == 2 { 1 } else { phrases.size } {
    next = (at + 1) % phrases.size
    comparison = compare(phrases[at], phrases[next])
    text.add("{at + 1} to {next + 1}: {comparison.verdict()}")
    if not comparison.is_anagram() { are_all_anagrams = false }
  }

  Report { text, are_all_anagrams }
}

pub fn compare(before: Phrase, after: Phrase) -> Comparison {
  claim result.count == before.letters.count(letter => letter.is_counted)
  claim result.spare.is_sorted() and result.missing.is_sorted()
  claim result.is_the_surplus(before.letters, after.letters)

  (had, wanted) = (counted(before), counted(after))
  Comparison { count: had.size, spare: left_over(had, wanted), missing: left_over(wanted, had) }
}

fn counted(phrase: Phrase) -> List<Char> {
  claim every form: Char { result.count_of(form) == tally(phrase.letters, form) }

  phrase.letters.filter(letter => letter.is_counted).map(letter => letter.form)
}

// What remains of `chars` once each of `others` has canceled one like it, in Unicode order.
fn left_over(chars: [Char], others: [Char]) -> List<Char> {
  claim every char: Char {
    result.count_of(char) == max(0, chars.count_of(char) - others.count_of(char))
  }

  claim result.is_sorted()

  var unused = Map<Char, Int>(), left = List<Char>()
  for at, char in others {
    invariant every each_char: Char {
      (unused.get(each_char) else 0) == others[..at].count_of(each_char)
    }

    unused.increment(char)
  }

  for at, char in chars {
    invariant every each_char: Char {
      surplus = chars[..at].count_of(each_char) - others.count_of(each_char)
      left.count_of(each_char) == max(0, surplus)
        and (unused.get(each_char) else 0) == max(0, -surplus)
    }

    edit count = unused.get_or_insert(char, 0)
    if count > 0 { count -= 1 } else { left.push(char) }
  }

  left.sorted()
}

fn Comparison.is_anagram(self) -> Bool { @spare.is_empty() and @missing.is_empty() }

fn Comparison.verdict(self) -> Text {
  if @is_anagram() { return "anagram ({@count})\n" }
  "not an anagram\n" + listing("spare", @spare) + listing("missing", @missing)
}

fn listing(label: Str, chars: [Char]) -> Text {
  if chars.is_empty() { return "" }
  "  {label}: {chars.map(char => "{char}").join(" ")}\n"
}
