import ./samples { Key, phrase, typed }

fn kept_text(before: Str, after: Str) -> Text {
  keep(phrase(before), phrase(after)).pairs.map(pair => "{pair.from.char}").join("")
}

// LON and MON are as long, but EON hardly has to move.
expect kept_text("LEMON", "MELON") == "EON"
expect kept_text("abc", "xyz") == ""
expect kept_text("ONE\nTWO", "TWO\nONE") == "OO"
expect keep(phrase("ONE\nTWO"), phrase("TWO")).line_shift == -1
expect keep(phrase("x"), phrase("a\nb\nc")).line_shift == 1

// Tries every subset of the first text.
fn longest_by_trying_all(a: Str, b: Str) -> Int {
  var longest = 0
  for subset in 0..(1 << a.size) {
    chosen = List.filled_by(a.size, i => i).filter(i => ((subset >> i) & 1) == 1)
    var found = 0
    for byte in b.bytes {
      if found < chosen.size and a[chosen[found]] == byte { found += 1 }
    }

    if found == chosen.size { longest = max(longest, found) }
  }

  longest
}

test "no common sequence is longer than the one that's kept" (first: [Key; 9], second: [Key; 9]) {
  a = typed(first).replace(" ", "").replace("\n", "")
  b = typed(second).replace(" ", "").replace("\n", "")
  expect kept_text(a, b).size == longest_by_trying_all(a, b)
}

test "kept letters are identical, and stay in order on one baseline" (a: List<Key>, b: List<Key>) {
  Kept { line_shift, pairs } = keep(phrase(typed(a)), phrase(typed(b)))
  for at, pair in pairs {
    expect pair.from.char == pair.to.char and pair.to.line == pair.from.line + line_shift
    for earlier in pairs[..at].filter(other => other.from.line == pair.from.line) {
      expect earlier.from.x < pair.from.x and earlier.to.x < pair.to.x
    }
  }
}
