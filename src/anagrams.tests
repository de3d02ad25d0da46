import ./choreography
import ./counting { Counting }
import ./samples { PuzzleChars, SampleChars, phrase, puzzle, text_of }
import ./scene { Errand, Scene }
import ./stage

fn report_on(texts: [Text]) -> Report { check(texts.map(text => phrase(text))) }

expect report_on(["LEMON", "NO\nELM"])
  == Report { text: "1 to 2: anagram (5)\n", are_all_anagrams: true }

expect report_on(["", " \n "]) == Report { text: "1 to 2: anagram (0)\n", are_all_anagrams: true }
expect report_on(["e\u{301}", "é"]).are_all_anagrams

test "from three phrases on, the last is compared with the first" {
  expect report_on(["EEL", "LEE", "SL7"]) == Report {
    text: """
      1 to 2: anagram (3)
      2 to 3: not an anagram
        spare: E E
        missing: 7 S
      3 to 1: not an anagram
        spare: 7 S
        missing: E E

      """,
    are_all_anagrams: false,
  }
}

test "characters are listed in Unicode order, and an empty list is left out" {
  expect report_on(["…zéZ!", ""]).text == "1 to 2: not an anagram\n  spare: ! Z z é …\n"
  expect report_on(["a", "aaa"]).text == "1 to 2: not an anagram\n  missing: a a\n"
}

test "a puzzler counts letters and digits, and lists capitals" {
  expect compare(puzzle("Cafe\u{301} 22 ǰ"), puzzle("FACE,\n2"))
    == Comparison { count: 7, spare: ['2', 'É', 'ǰ'], missing: ['E'] }
  expect check([puzzle("?!"), puzzle("…")]).text == "1 to 2: anagram (0)\n"
}

fn chars_seen(played: Scene, errand: Errand, counting: Counting) -> List<Char> {
  played.actors
    .filter(actor => actor.poses.any(pose => pose.tint?.errand == errand))
    .map(actor => counting.form(actor.poses[0].shape.char))
    .sorted()
}

test "what's spare or missing is just what drops out or arrives" (a: SampleChars, b: SampleChars) {
  expect_agreement(phrase(text_of(a)), phrase(text_of(b)))
}

test "so it is for a puzzler, whose marks do neither" (a: PuzzleChars, b: PuzzleChars) {
  expect_agreement(puzzle(text_of(a)), puzzle(text_of(b)))
}

fn expect_agreement(before: Phrase, after: Phrase) {
  played = choreography.change(before, after, stage.lane_height([before, after]))
  Comparison { spare, missing, .. } = compare(before, after)
  expect spare == chars_seen(played, :leaving, before.counting)
    and missing == chars_seen(played, :arriving, before.counting)
}
