// Decides which letter goes where, and which letters leave or arrive.
import graph
import ./layout { Letter, Phrase }
import ./subsequence { Kept, Pair, is_common_sequence }

// For choosing among repeated letters, a change of line counts as this much distance.
const line_distance = 400

pub data Matching { pairs: List<Pair>, spare: List<Letter>, missing: List<Letter> }

spec fn count_char(letters: [Letter], char: Char) -> Int {
  letters.count(letter => letter.char == char)
}

pub spec fn is_anagram(before: [Letter], after: [Letter]) -> Bool {
  every char: Char { count_char(before, char) == count_char(after, char) }
}

// Each letter of either phrase has exactly one part to play.
pub spec fn Matching.accounts_for(self, before: [Letter], after: [Letter]) -> Bool {
  every letter: Letter {
    @pairs.count(pair => pair.from == letter) + @spare.count_of(letter) == before.count_of(letter)
      and @pairs.count(pair => pair.to == letter) + @missing.count_of(letter)
        == after.count_of(letter)
  }
}

// No letter turns into a different one, and none leaves while an identical one arrives.
pub spec fn Matching.joins_identical_letters(self) -> Bool {
  (every pair in @pairs { pair.from.char == pair.to.char }) and every gone in @spare {
    every new in @missing { gone.char != new.char }
  }
}

// The kept pairs stay on the baseline. The other letters get the shortest trips that are left.
pub fn match_letters(before: Phrase, after: Phrase, kept: Kept) -> Matching {
  proved require is_common_sequence(kept.pairs, before.letters, after.letters)
  claim result.accounts_for(before.letters, after.letters) and result.joins_identical_letters()
  claim if is_anagram(before.letters, after.letters) {
    result.spare.is_empty() and result.missing.is_empty()
  }

  claim kept.pairs.is_prefix_of(result.pairs)

  var sources = copy before.letters, targets = copy after.letters
  for done, pair in kept.pairs {
    invariant every letter: Letter {
      kept.pairs[..done].count(each => each.from == letter) + sources.count_of(letter)
          == before.letters.count_of(letter)
        and kept.pairs[..done].count(each => each.to == letter) + targets.count_of(letter)
          == after.letters.count_of(letter)
    }

    invariant every char: Char {
      count_char(sources, char) - count_char(targets, char)
        == count_char(before.letters, char) - count_char(after.letters, char)
    }

    // No letter is kept twice, so neither of these panics.
    prove sources.has(pair.from) and targets.has(pair.to) by {
      prove kept.pairs[..done].count(each => each.from == pair.from) == 0
      prove kept.pairs[..done].count(each => each.to == pair.to) == 0
    }

    _ = sources.remove(sources.find(pair.from) else panic("a letter is kept twice"))
    _ = targets.remove(targets.find(pair.to) else panic("a letter is kept twice"))
  }

  // The wishes only decide the order of the letters, so the claims don't depend on them.
  wishes = shortest_trips(sources, targets, kept.line_shift)
  from_rank = Map.of_pairs(List.filled_by(wishes.size, rank => (wishes[rank].from, rank)))
  to_rank = Map.of_pairs(List.filled_by(wishes.size, rank => (wishes[rank].to, rank)))
  others = pair_in_order(
    sources.sorted_by(letter => from_rank.get(letter) else wishes.size),
    targets.sorted_by(letter => to_rank.get(letter) else wishes.size),
  )

  Matching { ..others, pairs: kept.pairs + others.pairs }
}

// Pairs the first A with the first A, the second with the second, and so on.
fn pair_in_order(before: [Letter], after: [Letter]) -> Matching {
  claim result.accounts_for(before, after) and result.joins_identical_letters()
  claim if is_anagram(before, after) { result.spare.is_empty() and result.missing.is_empty() }

  var pairs = List<Pair>(), spare = List<Letter>(), missing = copy after
  for done, from in before {
    invariant every char: Char {
      count_char(spare, char) - count_char(missing, char)
        == count_char(before[..done], char) - count_char(after, char)
    }

    if missing.find_where(to => to.char == from.char) is some(at) {
      pairs.push(Pair { from, to: missing.remove(at) })
    } else {
      spare.push(from)
    }
  }

  // A letter that's left over on one side isn't on the other, so the phrases' counts of it differ.
  prove every gone in spare {
    count_char(spare, gone.char) > count_char(missing, gone.char)
  }

  prove every new in missing { count_char(missing, new.char) > count_char(spare, new.char) }
  Matching { pairs, spare, missing }
}

// Pairs the letters that weren't kept, one character at a time.
fn shortest_trips(sources: [Letter], targets: [Letter], line_shift: Int) -> List<Pair> {
  Set.of(sources.map(letter => letter.char))
    .keys()
    .flat_map(
      char => assign(
        sources.filter(letter => letter.char == char),
        targets.filter(letter => letter.char == char),
        line_shift,
      )
    )
}

// Minimizes the sum of the squared distances, which prefers two middling trips to a short one and
// a long one, so identical letters don't pass each other.
fn assign(sources: [Letter], targets: [Letter], line_shift: Int) -> List<Pair> {
  squares = sources.flat_map(from => targets.map(to => {
    (to.x - from.x).pow(2) + ((to.line - line_shift - from.line) * line_distance).pow(2)
  }))

  // The solver's costs have 32 bits.
  scale = 1 + (squares.max() else 0) / Int(u32.max_value())
  costs = squares.map(square => u32(square / scale))
  var pairs = List<Pair>()
  for source, choice in graph.min_cost_assignment(sources.size, targets.size, costs) {
    if choice is some(target) {
      pairs.push(Pair { from: sources[source], to: targets[target] })
    }
  }

  pairs
}
