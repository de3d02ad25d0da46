// Chooses the letters that stay on the baseline.
import ./layout { Letter, Phrase }

// A letter of one phrase, and the letter of the next that it becomes.
pub data Pair { from: Letter, to: Letter }

// Line n of the first phrase shares its baseline with line n + line_shift of the second.
pub data Kept { line_shift: Int, pairs: List<Pair> }

// The phrase with fewer lines goes where the most letters stay, and on a tie, nearest the middle.
pub fn keep(before: Phrase, after: Phrase) -> Kept {
  extra_lines = after.line_count - before.line_count
  var options = List<Kept>()
  for line_shift in min(0, extra_lines)..=max(0, extra_lines) {
    var pairs = List<Pair>()
    for line in 0..before.line_count {
      pairs.append(longest_common(before.line(line), after.line(line + line_shift)))
    }

    options.push(Kept { line_shift, pairs })
  }

  options.min_by(kept => (-kept.pairs.size, (2 * kept.line_shift - extra_lines).abs()))
    else panic("a shift of 0 is always tried")
}

// The number of letters kept, and minus the distance that they slide. Greater is better.
type Score = (Int, Int)

// Of the longest common subsequences, returns the one whose letters slide least.
fn longest_common(before: [Letter], after: [Letter]) -> List<Pair> {
  // best[i][j] is the score of before[i..] and after[j..].
  var best: List<List<Score>> = List.filled(before.size + 1, List.filled(after.size + 1, (0, 0)))
  for i, from in reverse before {
    for j, to in reverse after {
      best[i][j] = better(best[i + 1][j], best[i][j + 1])
      if from.char == to.char {
        (count, closeness) = best[i + 1][j + 1]
        best[i][j] = better(best[i][j], (count + 1, closeness - (to.x - from.x).abs()))
      }
    }
  }

  var pairs = List<Pair>(), i = 0, j = 0
  while i < before.size and j < after.size {
    if best[i][j] == best[i + 1][j] {
      i += 1
    } else if best[i][j] == best[i][j + 1] {
      j += 1
    } else {
      pairs.push(Pair { from: before[i], to: after[j] })
      i += 1
      j += 1
    }
  }

  pairs
}

fn better(a: Score, b: Score) -> Score {
  if a < b { b } else { a }
}
