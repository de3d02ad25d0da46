part of subsequence

// The textbook length of a longest common subsequence of before[i..] and after[j..].
spec fn longest(before: [Letter], after: [Letter], i: Int, j: Int) -> Int {
  decreases before.size - i + after.size - j
  claim result >= 0

  if not (0 <= i < before.size and 0 <= j < after.size) { return 0 }
  skipping = max(longest(before, after, i + 1, j), longest(before, after, i, j + 1))
  if before[i].form != after[j].form { return skipping }
  max(skipping, 1 + longest(before, after, i + 1, j + 1))
}

spec fn on_line(letters: [Letter], line: Int) -> [Letter] {
  letters.filter(letter => letter.line == line)
}

// The total for the first phrase's first few lines.
spec fn most_kept(before: Phrase, after: Phrase, line_shift: Int, line_count: Int) -> Int {
  if line_count <= 0 { return 0 }
  line = line_count - 1
  most_kept(before, after, line_shift, line)
    + longest(on_line(before.letters, line), on_line(after.letters, line + line_shift), 0, 0)
}

spec fn is_table(best: [List<Score>], before: [Letter], after: [Letter]) -> Bool {
  best.size == before.size + 1 and every row in best { row.size == after.size + 1 }
}

// The score has the right count, and if it isn't a neighbor's, it comes from keeping this pair.
spec fn is_settled(best: [List<Score>], before: [Letter], after: [Letter], i: Int, j: Int) -> Bool {
  require is_table(best, before, after), 0 <= i <= before.size, 0 <= j <= after.size

  best[i][j].0 == longest(before, after, i, j)
    and (i == before.size
      or j == after.size
      or best[i][j] == best[i + 1][j]
      or best[i][j] == best[i][j + 1]
      or (before[i].form == after[j].form
        and best[i][j].0 == 1 + longest(before, after, i + 1, j + 1)))
}

proof fn no_sequence_is_longer(pairs: [Pair], before: [Letter], after: [Letter], i: Int, j: Int) {
  require 0 <= i <= before.size, 0 <= j <= after.size
  require in_reading_order(before), in_reading_order(after)
  require every letter in before { letter.box.has_area() }
  require every letter in after { letter.box.has_area() }
  require is_common_sequence(pairs, before[i..], after[j..])
  decreases before.size - i + after.size - j
  claim pairs.size <= longest(before, after, i, j)

  if pairs.size > 0 {
    if pairs[0].from != before[i] {
      no_sequence_is_longer(pairs, before, after, i + 1, j)
    } else if pairs[0].to != after[j] {
      no_sequence_is_longer(pairs, before, after, i, j + 1)
    } else {
      no_sequence_is_longer(pairs[1..], before, after, i + 1, j + 1)
    }
  }
}

proof fn no_lines_keep_more(kept: Kept, before: Phrase, after: Phrase, line_count: Int) {
  require kept.can_stay(before, after)
  decreases line_count
  claim kept.pairs.count(pair => pair.from.line < line_count)
    <= most_kept(before, after, kept.line_shift, line_count)

  if line_count > 0 {
    line = line_count - 1
    no_lines_keep_more(kept, before, after, line)
    no_sequence_is_longer(
      kept.pairs.filter(pair => pair.from.line == line),
      on_line(before.letters, line),
      on_line(after.letters, line + kept.line_shift),
      0,
      0,
    )
  }
}
