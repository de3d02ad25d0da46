import ./samples { SampleChar, phrase, puzzle, text_of }

fn kept_text(before: Str, after: Str) -> Text {
  keep(phrase(before), phrase(after)).pairs.map(pair => "{pair.from.char}").join("")
}

// LON and MON are as long, but EON hardly has to move.
expect kept_text("LEMON", "MELON") == "EON"
expect kept_text("abc", "xyz") == ""
expect kept_text("ONE\nTWO", "TWO\nONE") == "OO"
expect keep(phrase("ONE\nTWO"), phrase("TWO")).line_shift == -1
expect keep(phrase("x"), phrase("a\nb\nc")).line_shift == 1

// Tries every subset of the first text.
fn longest_by_trying_all(a: Str, b: Str) -> Int {
  var longest = 0
  for subset in 0..(1 << a.size) {
    chosen = List.filled_by(a.size, i => i).filter(i => ((subset >> i) & 1) == 1)
    var found = 0
    for byte in b.bytes {
      if found < chosen.size and a[chosen[found]] == byte { found += 1 }
    }

    if found == chosen.size { longest = max(longest, found) }
  }

  longest
}

test "no common sequence is longer than the one that's kept" (
  first: [SampleChar; 9],
  second: [SampleChar; 9],
) {
  a = text_of(first).replace(" ", "").replace("\n", "")
  b = text_of(second).replace(" ", "").replace("\n", "")
  expect kept_text(a, b).size == longest_by_trying_all(a, b)
}

test "a puzzler's sequence is the longest, whatever its case" (first: [u8; 9], second: [u8; 9]) {
  letters: List<Text> = ["a", "A", "i", "I", "m", "M", ","]
  a = first.map(choice => letters[choice % 7]).join("")
  b = second.map(choice => letters[choice % 7]).join("")
  expect keep(puzzle(a), puzzle(b)).pairs.size
    == longest_by_trying_all(a.lower_ascii(), b.lower_ascii())
}

test "kept letters are identical, and stay in order on one baseline" (
  a: List<SampleChar>,
  b: List<SampleChar>,
) {
  Kept { line_shift, pairs } = keep(phrase(text_of(a)), phrase(text_of(b)))
  for at, pair in pairs {
    expect pair.from.char == pair.to.char and pair.to.line == pair.from.line + line_shift
    for earlier in pairs[..at].filter(other => other.from.line == pair.from.line) {
      expect earlier.from.x < pair.from.x and earlier.to.x < pair.to.x
    }
  }
}

// Five kept letters beat four, though the four are nearer the middle.
expect kept_text("abcde", "x\nabcd\nabcde") == "abcde"
expect kept_text("abcde\nabcd\nx", "abcde") == "abcde"

// Tries every way to keep letters, and returns the most, with minus the least that they can slide.
fn best_by_trying_all(before: [Letter], after: [Letter]) -> (Int, Int) {
  var best = (0, 0)
  for i, from in before {
    for j, to in after {
      if from.char != to.char { continue }
      (count, closeness) = best_by_trying_all(before[i + 1..], after[j + 1..])
      option = (count + 1, closeness - (from.x - to.x).abs())
      if option > best { best = option }
    }
  }

  best
}

type Line = List<SampleChar> where it.size <= 8
type Lines = List<Line> where 1 <= it.size <= 4

fn phrase_of(lines: Lines) -> Phrase {
  phrase(lines.map(chars => text_of(chars).replace("\n", "A")).join("\n"))
}

// No way of lining them up keeps more letters, or as many that slide less, or is as good and nearer
// the middle.
fn expect_the_best_line_up(a: Lines, b: Lines) {
  (before, after) = (phrase_of(a), phrase_of(b))
  Kept { line_shift, pairs } = keep(before, after)
  chosen = (
    pairs.size,
    -pairs.sum(pair => (pair.from.x - pair.to.x).abs()),
    -(2 * line_shift + a.size - b.size).abs(),
  )
  for shift in -3..=3 {
    lines = List.filled_by(a.size, line => line).filter(line => 0 <= line + shift < b.size)
    if lines.size < min(a.size, b.size) { continue }
    bests = lines.map(line => best_by_trying_all(before.line(line), after.line(line + shift)))
    option =
      (bests.sum(best => best.0), bests.sum(best => best.1), -(2 * shift + a.size - b.size).abs())
    expect option <= chosen
    if shift == line_shift { expect option == chosen }
  }
}

test "the lines line up where most letters stay, and those slide least" (a: Lines, b: Lines) {
  expect_the_best_line_up(a, b)
}

// These lines differ in their spaces, so most ways to line them up keep as many letters.
test "of the ways that keep most letters, the one that slides least in total wins" {
  lines: List<Line> = [
    [:wide, :capital],
    [:wide, :space, :capital],
    [:wide, :space, :space, :space, :capital],
    [:capital],
  ]
  short: Lines = if each(false, true) { [each(lines)] } else { [each(lines), each(lines)] }
  for first in lines {
    for second in lines {
      for third in lines {
        expect_the_best_line_up(short, [first, second, third])
        expect_the_best_line_up([first, second, third], short)
      }
    }
  }
}
