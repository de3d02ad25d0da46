// Decides which letter goes where, and which letters leave or arrive.
import graph
import ./layout { Letter, Phrase }
import ./subsequence { Kept, Pair, is_common_sequence }

// For choosing among repeated letters, a change of line counts as this much distance.
const line_distance = 400

pub data Matching { pairs: List<Pair>, spare: List<Letter>, missing: List<Letter> }

pub spec fn count_form(letters: [Letter], form: Char) -> Int {
  letters.count(letter => letter.form == form)
}

pub spec fn is_anagram(before: [Letter], after: [Letter]) -> Bool {
  every form: Char { count_form(before, form) == count_form(after, form) }
}

// Each letter of either phrase has exactly one part to play.
pub spec fn Matching.accounts_for(self, before: [Letter], after: [Letter]) -> Bool {
  every letter: Letter {
    @pairs.count(pair => pair.from == letter) + @spare.count_of(letter) == before.count_of(letter)
      and @pairs.count(pair => pair.to == letter) + @missing.count_of(letter)
        == after.count_of(letter)
  }
}

// No letter turns into a different one, and none leaves while its like arrives.
pub spec fn Matching.joins_like_letters(self) -> Bool {
  (every pair in @pairs { pair.from.form == pair.to.form }) and every gone in @spare {
    every new in @missing { gone.form != new.form }
  }
}

pub spec fn Matching.leaves_just_the_surplus(self, before: [Letter], after: [Letter]) -> Bool {
  every form: Char {
    surplus = count_form(before, form) - count_form(after, form)
    count_form(@spare, form) == max(0, surplus) and count_form(@missing, form) == max(0, -surplus)
  }
}

// The kept pairs stay on the baseline. The other letters get the shortest trips that are left.
pub fn match_letters(before: Phrase, after: Phrase, kept: Kept) -> Matching {
  proved require is_common_sequence(kept.pairs, before.letters, after.letters)
  claim result.accounts_for(before.letters, after.letters) and result.joins_like_letters()
  claim if is_anagram(before.letters, after.letters) {
    result.spare.is_empty() and result.missing.is_empty()
  }

  claim result.leaves_just_the_surplus(before.letters, after.letters)
  claim kept.pairs.is_prefix_of(result.pairs)

  var sources = copy before.letters, targets = copy after.letters
  for done, pair in kept.pairs {
    invariant every letter: Letter {
      kept.pairs[..done].count(each => each.from == letter) + sources.count_of(letter)
          == before.letters.count_of(letter)
        and kept.pairs[..done].count(each => each.to == letter) + targets.count_of(letter)
          == after.letters.count_of(letter)
    }

    invariant every form: Char {
      count_form(sources, form) - count_form(targets, form)
        == count_form(before.letters, form) - count_form(after.letters, form)
    }

    // No letter is kept twice, so neither of these panics.
    prove sources.has(pair.from) and targets.has(pair.to) by {
      prove kept.pairs[..done].count(each => each.from == pair.from) == 0
      prove kept.pairs[..done].count(each => each.to == pair.to) == 0
    }

    _ = sources.remove(sources.find(pair.from) else panic("a letter is kept twice"))
    _ = targets.remove(targets.find(pair.to) else panic("a letter is kept twice"))
  }

  // The wishes only decide the order of the letters, so the claims don't depend on them.
  wishes = shortest_trips(sources, targets, kept.line_shift)
  from_rank = Map.of_pairs(List.filled_by(wishes.size, rank => (wishes[rank].from, rank)))
  to_rank = Map.of_pairs(List.filled_by(wishes.size, rank => (wishes[rank].to, rank)))
  others = pair_in_order(
    sources.sorted_by(letter => from_rank.get(letter) else wishes.size),
    targets.sorted_by(letter => to_rank.get(letter) else wishes.size),
  )

  Matching { ..others, pairs: kept.pairs + others.pairs }
}

// Pairs the first A with the first A, the second with the second, and so on.
fn pair_in_order(before: [Letter], after: [Letter]) -> Matching {
  claim result.accounts_for(before, after) and result.joins_like_letters()
  claim result.leaves_just_the_surplus(before, after)
  claim if is_anagram(before, after) { result.spare.is_empty() and result.missing.is_empty() }

  var pairs = List<Pair>(), spare = List<Letter>(), missing = copy after
  for done, from in before {
    invariant every form: Char {
      count_form(spare, form) - count_form(missing, form)
        == count_form(before[..done], form) - count_form(after, form)
    }

    if missing.find_where(to => to.form == from.form) is some(at) {
      pairs.push(Pair { from, to: missing.remove(at) })
    } else {
      spare.push(from)
    }
  }

  // A letter that's left over on one side isn't on the other, so the phrases' counts of it differ.
  prove every gone in spare {
    count_form(spare, gone.form) > count_form(missing, gone.form)
  }

  prove every new in missing { count_form(missing, new.form) > count_form(spare, new.form) }
  Matching { pairs, spare, missing }
}

// Pairs the letters that weren't kept, one form at a time.
fn shortest_trips(sources: [Letter], targets: [Letter], line_shift: Int) -> List<Pair> {
  Set.of(sources.map(letter => letter.form))
    .keys()
    .flat_map(
      form => assign(
        sources.filter(letter => letter.form == form),
        targets.filter(letter => letter.form == form),
        line_shift,
      )
    )
}

// Minimizes the sum of the squared distances, which prefers two middling trips to a short one and
// a long one, so like letters don't pass each other.
fn assign(sources: [Letter], targets: [Letter], line_shift: Int) -> List<Pair> {
  squares = sources.flat_map(from => targets.map(to => {
    (to.x - from.x).pow(2) + ((to.line - line_shift - from.line) * line_distance).pow(2)
  }))

  // The solver's costs have 32 bits.
  scale = 1 + (squares.max() else 0) / Int(u32.max_value())
  costs = squares.map(square => u32(square / scale))
  var pairs = List<Pair>()
  for source, choice in graph.min_cost_assignment(sources.size, targets.size, costs) {
    if choice is some(target) {
      pairs.push(Pair { from: sources[source], to: targets[target] })
    }
  }

  pairs
}
