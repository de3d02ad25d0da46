// Chooses the letters that stay on the baseline.
part proofs/subsequence

import ./layout { Letter, Phrase, in_reading_order, reads_before }

// A letter of one phrase, and the letter of the next that it becomes.
pub data Pair { from: Letter, to: Letter }

// Line n of the first phrase shares its baseline with line n + line_shift of the second.
pub data Kept { line_shift: Int, pairs: List<Pair> }

// The pairs join letters of the same form, which come in the same order on both sides.
pub spec fn is_common_sequence(pairs: [Pair], before: [Letter], after: [Letter]) -> Bool {
  (every pair in pairs {
    before.has(pair.from) and after.has(pair.to) and pair.from.form == pair.to.form
  }) and keep_their_order(pairs)
}

spec fn keep_their_order(pairs: [Pair]) -> Bool {
  every j in 0..pairs.size {
    every i in 0..j {
      reads_before(pairs[i].from, pairs[j].from) and reads_before(pairs[i].to, pairs[j].to)
    }
  }
}

// Each line of the phrase with fewer lines shares a baseline with one of the other's, and the pairs
// are a common sequence whose letters don't change baseline.
pub spec fn Kept.can_stay(self, before: Phrase, after: Phrase) -> Bool {
  (0 <= @line_shift <= after.line_count - before.line_count
      or 0 <= -@line_shift <= before.line_count - after.line_count)
    and is_common_sequence(@pairs, before.letters, after.letters)
    and every pair in @pairs { pair.to.line == pair.from.line + @line_shift }
}

// The phrase with fewer lines goes where the most letters stay. On a tie, it goes where they slide
// least, and then nearest the middle.
pub fn keep(before: Phrase, after: Phrase) -> Kept {
  claim result.can_stay(before, after)
  claim every other: Kept {
    if other.can_stay(before, after) { other.pairs.size <= result.pairs.size }
  }

  extra_lines = after.line_count - before.line_count
  var options = List<Kept>()
  lowest = min(0, extra_lines)
  for line_shift in lowest..max(0, extra_lines) + 1 {
    invariant every at, option in options {
      option.can_stay(before, after)
        and option.pairs.size == most_kept(before, after, lowest + at, before.line_count)
    }

    options.push(Kept { line_shift, pairs: keep_in_each_line(before, after, line_shift) })
  }

  best = options.min_by(
    kept => (-kept.pairs.size, kept.slide(), (2 * kept.line_shift - extra_lines).abs())
  ) else panic("a shift of 0 is always tried")
  prove every other: Kept {
    if other.can_stay(before, after) { other.pairs.size <= best.pairs.size }
  } by {
    no_lines_keep_more(other, before, after, before.line_count)
    prove other.pairs.size <= options[other.line_shift - lowest].pairs.size
  }

  best
}

// How far the letters slide in total.
fn Kept.slide(self) -> Int { @pairs.sum(pair => (pair.to.x - pair.from.x).abs()) }

fn keep_in_each_line(before: Phrase, after: Phrase, line_shift: Int) -> List<Pair> {
  claim is_common_sequence(result, before.letters, after.letters)
  claim every pair in result { pair.to.line == pair.from.line + line_shift }
  claim result.size == most_kept(before, after, line_shift, before.line_count)

  var pairs = List<Pair>()
  for line in 0..before.line_count {
    // Each line adds a longest sequence of its own.
    invariant pairs.size == most_kept(before, after, line_shift, line)
    invariant every pair in pairs {
      pair.from.line < line and pair.to.line == pair.from.line + line_shift
    }

    pairs.append(longest_common(before.line(line), after.line(line + line_shift)))
  }

  pairs
}

// The number of letters kept, and minus the distance that they slide. Greater is better.
type Score = (Int, Int)

// Of the longest common subsequences, returns the one whose letters slide least.
fn longest_common(before: [Letter], after: [Letter]) -> List<Pair> {
  proved require in_reading_order(before), in_reading_order(after)
  claim is_common_sequence(result, before, after)
  claim result.size == longest(before, after, 0, 0)

  best = scores(before, after)
  var pairs = List<Pair>(), i = 0, j = 0
  while i < before.size and j < after.size {
    invariant is_common_sequence(pairs, before[..i], after[..j])
    invariant pairs.size + longest(before, after, i, j) == longest(before, after, 0, 0)

    if best[i][j] == best[i + 1][j] {
      i += 1
    } else if best[i][j] == best[i][j + 1] {
      j += 1
    } else {
      pairs.push(Pair { from: before[i], to: after[j] })
      i += 1
      j += 1
    }
  }

  pairs
}

// Item [i][j] is the best score of before[i..] and after[j..].
fn scores(before: [Letter], after: [Letter]) -> List<List<Score>> {
  claim is_table(result, before, after)
  claim every i in 0..before.size + 1 {
    every j in 0..after.size + 1 { is_settled(result, before, after, i, j) }
  }

  var best: List<List<Score>> = List.filled(before.size + 1, List.filled(after.size + 1, (0, 0)))
  for i, from in reverse before {
    for j, to in reverse after {
      invariant every row in 0..before.size + 1 {
        every column in 0..after.size + 1 {
          if row > i or (row == i and column >= j) or column == after.size {
            is_settled(best, before, after, row, column)
          }
        }
      }

      best[i][j] = better(best[i + 1][j], best[i][j + 1])
      if from.form == to.form {
        (count, closeness) = best[i + 1][j + 1]
        best[i][j] = better(best[i][j], (count + 1, closeness - (to.x - from.x).abs()))
      }
    }
  }

  best
}

fn better(a: Score, b: Score) -> Score {
  if a < b { b } else { a }
}
