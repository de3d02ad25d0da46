import ./samples { Key, phrase, typed }

fn matched(before: Phrase, after: Phrase) -> Matching {
  match_letters(before, after, subsequence.keep(before, after).pairs)
}

// For each letter of the first phrase, returns its position in the second, or -1 if it leaves.
fn destinations(first: Str, second: Str) -> List<Int> {
  (before, after) = (phrase(first), phrase(second))
  pairs = matched(before, after).pairs
  before.letters.map(letter => {
    pair = pairs.first_where(each_pair => each_pair.from == letter) else return -1
    after.letters.find(pair.to) else panic("a pair ends outside the phrase")
  })
}

expect destinations("LEMON", "MELON") == [2, 1, 0, 3, 4]
expect destinations("Listen", "Silent") == [-1, 1, -1, 5, 3, 4]

// Identical letters don't pass each other, and the one that has farthest to go drops out.
expect destinations("AAxyz", "xyzAA") == [3, 4, 0, 1, 2]
expect destinations("AAxyz", "xyzA") == [-1, 3, 0, 1, 2]

// A letter would rather stay on its line.
expect destinations("Axy\nvwA", "xyA\nAvw") == [2, 0, 1, 4, 5, 3]

// That's the line that shares its baseline, when the other phrase has more.
expect destinations("Axy", "A\nA\nxyA") == [4, 2, 3]

// Even if no letter is kept. The X is level with the second line, which is nearer the first X.
expect destinations("a\nb\nX\nc\nd", "X\ne\nf\nX") == [-1, -1, 0, -1, -1]

test "the letters that were kept go where they were meant to" (a: List<Key>, b: List<Key>) {
  (before, after) = (phrase(typed(a)), phrase(typed(b)))
  pairs = matched(before, after).pairs
  expect subsequence.keep(before, after).pairs.all(pair => pairs.has(pair))
}

test "nothing enters or leaves when a phrase is reversed" (keys: List<Key>) {
  matching = matched(phrase(typed(keys)), phrase(typed(keys.reversed())))
  expect matching.spare.is_empty() and matching.missing.is_empty()
}
