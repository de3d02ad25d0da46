part of anagrams

spec fn tally(letters: [Letter], form: Char) -> Int {
  letters.count(letter => letter.is_counted and letter.form == form)
}

spec fn Comparison.is_the_surplus(self, before: [Letter], after: [Letter]) -> Bool {
  every form: Char {
    surplus = tally(before, form) - tally(after, form)
    @spare.count_of(form) == max(0, surplus) and @missing.count_of(form) == max(0, -surplus)
  }
}

// A form is listed as often as the matching leaves it over, or never if it's a mark that doesn't
// count.
spec fn Comparison.lists(self, matched: Matching, counting: Counting, form: Char) -> Bool {
  if not counting.counts(form) {
    return @spare.count_of(form) == 0 and @missing.count_of(form) == 0
  }

  @spare.count_of(form) == count_form(matched.spare, form)
    and @missing.count_of(form) == count_form(matched.missing, form)
}

pub proof fn agrees_with_the_picture(before: Phrase, after: Phrase, form: Char) {
  require before.counting == after.counting
  claim if compare(before, after) returns compared {
    if subsequence.keep(before, after) returns kept {
      if matching.match_letters(before, after, kept) returns matched {
        compared.lists(matched, before.counting, form)
      }
    }
  }

  // The report leaves out all the letters of a form or none of them, in the first phrase.
  tallies_all_or_none(before.letters, before.counting, form)

  // So it does in the second.
  tallies_all_or_none(after.letters, after.counting, form)
}

proof fn tallies_all_or_none(letters: [Letter], counting: Counting, form: Char) {
  require every letter in letters { letter.follows(counting) }
  claim tally(letters, form) == if counting.counts(form) { count_form(letters, form) } else { 0 }
}
