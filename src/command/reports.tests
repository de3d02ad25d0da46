// --check says which phrases are anagrams, both in its report and by its exit code.
import server/scenarios { CommandResult, read_file, run_command }
import ../main { with_tool }

test "--check prints a report, and exits with 3 unless all are anagrams" with scenarios {
  with_tool(() => {
    expect run_command("--check LEMON MELON") == CommandResult { stdout: "1 to 2: anagram (5)\n" }
    expect run_command(`--check "A decimal point" "I'm a dot in place"`) == CommandResult {
      exit_code: 3,
      stdout: "1 to 2: not an anagram\n  spare: A i\n  missing: ' I a\n",
    }

    expect run_command(`--check --capitals "Slot machines" "Cash lost in 'em"`)
      == CommandResult { exit_code: 3, stdout: "1 to 2: not an anagram\n  missing: '\n" }
    expect run_command("--check --capitals Maß Sams -w 2 --hold 1s").stdout
      == "1 to 2: anagram (4)\n"
  })
}

test "--check --puzzle ignores case and marks, but not accents or digits" with scenarios {
  with_tool(() => {
    expect run_command(`--check --puzzle "A decimal point" "I'm a dot in place!"`)
      == CommandResult { stdout: "1 to 2: anagram (13)\n" }
    expect run_command("--check --puzzle Listen Silent 'Tinsels, 7s'") == CommandResult {
      exit_code: 3,
      stdout: """
        1 to 2: anagram (6)
        2 to 3: not an anagram
          missing: 7 S S
        3 to 1: not an anagram
          spare: 7 S S

        """,
    }

    expect run_command("--check --puzzle 'Cafe\u{301} 22 ǰ' 'FACE,\n2'") == CommandResult {
      exit_code: 3,
      stdout: "1 to 2: not an anagram\n  spare: 2 É ǰ\n  missing: E\n",
    }
  })
}

test "to a puzzler, a phrase of marks is an anagram of an empty one" with scenarios {
  with_tool(() => {
    expect run_command("--check --puzzle '?!' '' 7") == CommandResult {
      exit_code: 3,
      stdout: "1 to 2: anagram (0)\n2 to 3: not an anagram\n  missing: 7\n"
        + "3 to 1: not an anagram\n  spare: 7\n",
    }
  })
}

test "--check gives the same report with any pen" with scenarios {
  with_tool(() => {
    expect run_command("--check --puzzle --pen {each(3..=18)} Dormitory 'Dirty rooms!'")
      == CommandResult { exit_code: 3, stdout: "1 to 2: not an anagram\n  missing: S\n" }
  })
}

test "--check refuses a lone phrase, -o, and whatever the picture would" with scenarios {
  with_tool(() => {
    (arguments, reason) = each(
      ("LEMON", "two"),
      ("LEMON MELON -o report.txt", "-o"),
      ("a a Søren", "phrase 3: the font has no ø (U+00F8)"),
      ("--puzzle Søren Norse", "U+00F8"),
      ("--capitals ǰ ǰ", "U+030C"),
      ("a a --width 0", "at least 1"),
      ("a a --hold 0s", "100ms"),
    )
    refusal = run_command("--check {arguments}")
    expect refusal.exit_code == 2 and refusal.stdout == "" and refusal.stderr.contains(reason)
    expect read_file("report.txt") is none
  })
}
