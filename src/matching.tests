import random
import unicode
import ./counting { Counting }
import ./samples { PuzzleChars, SampleChar, phrase, puzzle, text_of }
import ./stage { Stage }

fn matched(before: Phrase, after: Phrase) -> Matching {
  match_letters(before, after, subsequence.keep(before, after))
}

// For each letter of the first phrase, returns its position in the second, or -1 if it leaves.
fn destinations(first: Str, second: Str, counting: Counting = :exact) -> List<Int> {
  (before, after) = (layout.typeset(first, 20, counting), layout.typeset(second, 20, counting))
  pairs = matched(before, after).pairs
  before.letters.map(letter => {
    pair = pairs.first_where(each_pair => each_pair.from == letter) else return -1
    after.letters.find(pair.to) else panic("a pair ends outside the phrase")
  })
}

expect destinations("LEMON", "MELON") == [2, 1, 0, 3, 4]
expect destinations("Listen", "Silent") == [-1, 1, -1, 5, 3, 4]

expect destinations("Listen", "Silent", :puzzle) == [2, 1, 0, 5, 3, 4]
expect destinations("Éé'", "eé’", :puzzle) == [-1, 1, -1]

// A puzzler's A takes the nearer a, and not the farther A.
expect destinations("Aaxyz", "xyzaA", :puzzle) == [3, 4, 0, 1, 2]

// Identical letters don't pass each other, and the one that has farthest to go drops out.
expect destinations("AAxyz", "xyzAA") == [3, 4, 0, 1, 2]
expect destinations("AAxyz", "xyzA") == [-1, 3, 0, 1, 2]

// A letter would rather stay on its line.
expect destinations("Axy\nvwA", "xyA\nAvw") == [2, 0, 1, 4, 5, 3]

// That's the line that shares its baseline, when the other phrase has more.
expect destinations("Axy", "A\nA\nxyA") == [4, 2, 3]

// Even if no letter is kept. The X is level with the second line, which is nearer the first X.
expect destinations("a\nb\nX\nc\nd", "X\ne\nf\nX") == [-1, -1, 0, -1, -1]

test "the letters that were kept go where they were meant to" (
  a: List<SampleChar>,
  b: List<SampleChar>,
) {
  (before, after) = (phrase(text_of(a)), phrase(text_of(b)))
  pairs = matched(before, after).pairs
  expect subsequence.keep(before, after).pairs.all(pair => pairs.has(pair))
}

test "nothing enters or leaves when a phrase is reversed" (chars: List<SampleChar>) {
  matching = matched(phrase(text_of(chars)), phrase(text_of(chars.reversed())))
  expect matching.spare.is_empty() and matching.missing.is_empty()
}

fn squared_trip(rows: Stage, from: Letter, to: Letter) -> Int {
  (source, target) = (rows.source(from), rows.target(to))
  (target.x - source.x).pow(2) + (target.y - source.y).pow(2)
}

// Tries every way to pair the letters, and returns the most pairs, with minus their least trips.
fn best_by_trying_all(rows: Stage, sources: [Letter], targets: [Letter]) -> (Int, Int) {
  from = sources.first() else return (0, 0)
  var best = best_by_trying_all(rows, sources[1..], targets)
  for to in targets.filter(target => target.char == from.char) {
    (count, closeness) =
      best_by_trying_all(rows, sources[1..], targets.filter(target => target != to))
    option = (count + 1, closeness - squared_trip(rows, from, to))
    if option > best { best = option }
  }

  best
}

// For a puzzler, the letters stand where they did, but each is a capital.
fn as_compared(letters: [Letter], counting: Counting) -> List<Letter> {
  match counting {
    :exact => letters
    :puzzle => letters.map(letter => Letter { ..letter, char: unicode.upper_char(letter.char) })
  }
}

fn expect_the_shortest_trips(before: Phrase, after: Phrase) {
  kept = subsequence.keep(before, after)
  rows = Stage(before, after, kept.line_shift, line_distance, false)
  hops = matched(before, after).pairs.filter(pair => not kept.pairs.has(pair))
  sources = before.letters.filter(letter => kept.pairs.all(pair => pair.from != letter))
  targets = after.letters.filter(letter => kept.pairs.all(pair => pair.to != letter))
  expect (hops.size, -hops.sum(pair => squared_trip(rows, pair.from, pair.to)))
    == best_by_trying_all(
      rows,
      as_compared(sources, before.counting),
      as_compared(targets, after.counting),
    )
}

// Most lines are blank, so that it's common for few letters to be kept, or none.
fn sparse_phrase(edit rng: random.Rng) -> Phrase {
  lines: List<Text> = ["", "", "", "", "", "A", "A  B", "B  A"]
  phrase(List.filled_by(1 + rng.below(7), _ => lines[rng.below(lines.size)]).join("\n"))
}

test "the letters that aren't kept take the shortest trips between their places on the stage" (
  seed: u64,
) {
  var rng = random.new(seed)
  for _ in 0..100 {
    before = sparse_phrase(edit rng)
    after = sparse_phrase(edit rng)
    expect_the_shortest_trips(before, after)
  }
}

test "a puzzler's letters take the shortest trips, whatever their case" (
  a: PuzzleChars,
  b: PuzzleChars,
) {
  expect_the_shortest_trips(puzzle(text_of(a.first_items(12))), puzzle(text_of(b.first_items(12))))
}
