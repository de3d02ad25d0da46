// These tests run the real main on a simulated machine.
import codec
import sha256
import unicode
import server/scenarios { CommandResult, main_host, read_file, run_command, write_file }

fn with_tool(scene: fn()) { scenarios.run(main, autostart: false, scene) }

test "it prints the picture, or saves it" with scenarios {
  with_tool(() => {
    printed = run_command("LEMON MELON")
    expect printed.exit_code == 0 and printed.stdout.starts_with("<svg ")
    expect run_command("LEMON MELON -o lemon.svg") == CommandResult {}
    expect read_file("lemon.svg") == printed.stdout
  })
}

test "a character that can't be drawn is refused, and nothing is saved" with scenarios {
  with_tool(() => {
    expect run_command("cat 猫 -o cat.svg")
      == CommandResult { exit_code: 2, stderr: "letters: phrase 2: the font has no 猫 (U+732B)\n" }
    expect read_file("cat.svg") is none
    expect run_command("'a\u{2009}b'").stderr == "letters: phrase 1: the font has no U+2009\n"
    expect run_command("--check re\u{2011}sign singer") == CommandResult {
      exit_code: 2,
      stderr: "letters: phrase 1: the font has no \u{2011} (U+2011)\n",
    }
  })
}

test "mistakes on the command line exit with 2, and a failed save with 1" with scenarios {
  with_tool(() => {
    expect run_command("").exit_code == 2
    expect run_command("A --width 0").exit_code == 2
    expect run_command("A --hold 0s").exit_code == 2
    expect run_command("A -o missing/a.svg").exit_code == 1
  })
}

test "a phrase that begins with -o is refused, unless it comes after --" with scenarios {
  with_tool(() => {
    write_file("logy", "my notes\n")
    expect run_command("-ology gooly") == CommandResult {
      exit_code: 2,
      stderr: "letters: \"-ology\" isn't an option. If it's a phrase, put -- before the phrases. "
        + "To save a file, put a space after -o\n",
    }

    expect run_command("--check -- -ology gooly")
      == CommandResult { exit_code: 3, stdout: "1 to 2: not an anagram\n  spare: -\n" }
    expect run_command("-- -ology gooly").stdout.contains("<title>-ology → gooly</title>")
    expect read_file("logy") == "my notes\n"
  })
}

test "a phrase that begins with a dash and a tab or a no-break space needs --" with scenarios {
  with_tool(() => {
    phrase = each("-\ta", "-\u{a0}a")
    expect run_command("'{phrase}'").exit_code == 2
    typed = run_command("'- a'")
    expect typed.exit_code == 0 and run_command("-- '{phrase}'") == typed
  })
}

// Options, their values and phrases, which can be taken for one another.
const confusing_words: List<Text> = [
  "-o", "--out", "--out=a", "--", "-w5", "-oa", "-o b", "-ho", "a", "b",
]

// The files that a command line names, by README.md's rule.
fn named_files(words: [Text]) -> List<Text> {
  var names = List<Text>()
  for at, word in words {
    if word == "--" { break }
    if word.strip_prefix("--out=") is some(name) { names.push(name) }
    if word is "-o" | "--out" and words.get(at + 1) is some(name) { names.push(name) }
  }

  names
}

test "whatever the command line, no file is written unless it was named" with scenarios {
  with_tool(() => {
    (first, second) = (each(confusing_words), each(confusing_words))
    for third in confusing_words {
      words: List<Text> = [first, second, third, "phrase"]
      _ = run_command(words.map(word => "'{word}'").join(" "))
      written = main_host().edit_disk((edit disk) => replace(edit disk.files, Map()).keys())
      expect (words, written.filter(name => not named_files(words).has(name))) == (words, [])
    }
  })
}

test "an option's value may still be joined to --out= or -w" with scenarios {
  with_tool(() => {
    expect run_command("-w2 'AB CD' --out=-ology") == CommandResult {}
    expect read_file("-ology") == run_command("'AB\nCD'").stdout
  })
}

test "case is kept, unless capitals are asked for" with scenarios {
  with_tool(() => {
    expect run_command("Listen Silent").stdout.contains(`attributeName="opacity"`)
    expect not run_command("LISTEN SILENT").stdout.contains(`attributeName="opacity"`)
    expect run_command("Listen Silent --capitals") == run_command("LISTEN SILENT")
  })
}

test "the width and the hold are the user's to choose" with scenarios {
  with_tool(() => {
    expect run_command("'AB CD' --width 2") == run_command("'AB\nCD'")
    expect run_command("'AB CD'") != run_command("'AB\nCD'")

    // There are two rests, and two changes of 0.8 s each.
    expect run_command("A B").stdout.contains(`dur="5.6s"`)
    expect run_command("A B --hold 3s").stdout.contains(`dur="7.6s"`)
  })
}

test "the picture is the film of all the phrases, in the order given" with scenarios {
  with_tool(() => {
    phrases = ["bad", "Dab", "", "a\nbé", "bad"].map(text => layout.typeset(text, 20))
    expect run_command("bad Dab '' 'a\nbé' bad").stdout == svg.render(film.shoot(phrases, 2s))
  })
}

test "a long phrase gets wider lines, unless a width is given" with scenarios {
  with_tool(() => {
    text = "word ".repeat(25)
    expect run_command("'{text}'") == run_command("'{text}' --width 41")
    expect run_command("'{text}'") != run_command("'{text}' --width 20")
  })
}

table Word | text: Str {
  plain    | "tea"
  acute    | "été"
  mixed    | "Ångström"
  cedilla  | "ça"
}

// The title quotes the phrases as they were typed.
fn drawing(arguments: Str) -> Text {
  run_command(arguments).stdout.cut_text("</title>").1 else panic("there's no picture")
}

test "the picture is the same however the accents were typed" (words: List<Word>) with scenarios {
  with_tool(() => {
    arguments = "'{words.map(word => word.text).join(" ")}' {each("", "--capitals", "--width 9")}"
    expect drawing(unicode.nfd(arguments)) == drawing(arguments)
  })
}

test "pasted text may have tabs, no-break spaces and Windows line endings" with scenarios {
  with_tool(() => {
    expect run_command("--check --capitals 'Clint\u{a0}Eastwood\r' 'Old\tWest\r\naction\u{202f}!'")
      == CommandResult { exit_code: 3, stdout: "1 to 2: not an anagram\n  missing: !\n" }
    expect run_command("'L\r\n\n'") == run_command("L")
  })
}

test "a phrase with a newline after it rests in the middle" with scenarios {
  with_tool(() => {
    expect run_command("'LEMON\n' MELON") == run_command("LEMON MELON")
  })
}

// A piece of pasted text, and how it would be typed. The lone CR has a letter after it, so that it
// can't join the next piece's newline.
table Piece      | pasted: Str | typed: Str {
  word           | "tea"       | "tea"
  space          | " "         | " "
  tab            | "\t"        | " "
  no_break       | "\u{a0}"    | " "
  narrow         | "\u{202f}"  | " "
  new_line       | "\n"        | "\n"
  windows        | "\r\n"      | "\n"
  lone_return    | "\ra"       | "\na"
  return_windows | "\r\r\n"    | "\n\n"
}

type Pieces = List<Piece> where it.size <= 12

test "pasted text gives just the picture and the report that it would if typed" (pieces: Pieces)
    with scenarios {
  with_tool(() => {
    // The full stop keeps the pieces' newlines from being at the very end.
    body = pieces.map(piece => piece.pasted).join("") + "."
    plain = pieces.map(piece => piece.typed).join("") + "."
    (ending, plain_ending) =
      each(("", ""), ("\n", ""), ("\r", ""), ("\r\n\r\n", ""), ("\n\t\r", "\n "))
    options = each("", "-w 3", "--check --puzzle")
    typed = run_command("{options} '{plain}{plain_ending}' eat")
    expect typed.stderr == ""
    expect run_command("{options} '{body}{ending}' eat") == typed
  })
}

test "newlines stay unless they're at the very end" with scenarios {
  with_tool(() => {
    text = each("\nL", "L\n\nL", "L\n ")
    expect run_command("'{text}'").stdout == svg.render(film.shoot([layout.typeset(text, 20)], 2s))
  })
}

test "line endings don't widen the lines" with scenarios {
  with_tool(() => {
    text = "a well-lit unfurnished"
    expect run_command("'{text}{"\r\n".repeat(40)}'") == run_command("'{text}'")
  })
}

test "--check prints a report, and exits with 3 unless all are anagrams" with scenarios {
  with_tool(() => {
    expect run_command("--check LEMON MELON") == CommandResult { stdout: "1 to 2: anagram (5)\n" }
    expect run_command(`--check "A decimal point" "I'm a dot in place"`) == CommandResult {
      exit_code: 3,
      stdout: "1 to 2: not an anagram\n  spare: A i\n  missing: ' I a\n",
    }

    expect run_command(`--check --capitals "Slot machines" "Cash lost in 'em"`)
      == CommandResult { exit_code: 3, stdout: "1 to 2: not an anagram\n  missing: '\n" }
    expect run_command("--check --capitals Maß Sams -w 2 --hold 1s").stdout
      == "1 to 2: anagram (4)\n"
  })
}

test "--check --puzzle ignores case and marks, but not accents or digits" with scenarios {
  with_tool(() => {
    expect run_command(`--check --puzzle "A decimal point" "I'm a dot in place!"`)
      == CommandResult { stdout: "1 to 2: anagram (13)\n" }
    expect run_command("--check --puzzle Listen Silent 'Tinsels, 7s'") == CommandResult {
      exit_code: 3,
      stdout: """
        1 to 2: anagram (6)
        2 to 3: not an anagram
          missing: 7 S S
        3 to 1: not an anagram
          spare: 7 S S

        """,
    }

    expect run_command("--check --puzzle 'Cafe\u{301} 22 ǰ' 'FACE,\n2'") == CommandResult {
      exit_code: 3,
      stdout: "1 to 2: not an anagram\n  spare: 2 É ǰ\n  missing: E\n",
    }
  })
}

test "--puzzle works with the other options" with scenarios {
  with_tool(() => {
    phrases = ["Clint Eastwood", "Old West action"].map(text => layout.typeset(text, 9, :puzzle))
    expect run_command("--puzzle 'Clint Eastwood' 'Old West action' -w 9 --hold 1s").stdout
      == svg.render(film.shoot(phrases, 1s))
    expect run_command("--puzzle --capitals Listen Silent!")
      == run_command("--puzzle LISTEN SILENT!")
    expect run_command("--puzzle Listen Silent! -o listen.svg") == CommandResult {}
    expect read_file("listen.svg") == run_command("--puzzle Listen Silent!").stdout
  })
}

test "--check refuses a lone phrase, -o, and whatever the picture would" with scenarios {
  with_tool(() => {
    (arguments, reason) = each(
      ("LEMON", "two"),
      ("LEMON MELON -o report.txt", "-o"),
      ("a a Søren", "phrase 3: the font has no ø (U+00F8)"),
      ("--puzzle Søren Norse", "U+00F8"),
      ("--capitals ǰ ǰ", "U+030C"),
      ("a a --width 0", "at least 1"),
      ("a a --hold 0s", "100ms"),
    )
    refusal = run_command("--check {arguments}")
    expect refusal.exit_code == 2 and refusal.stdout == "" and refusal.stderr.contains(reason)
    expect read_file("report.txt") is none
  })
}

test "a pen of 9 draws what the default does" with scenarios {
  with_tool(() => {
    expect run_command("--pen 9 L") == CommandResult {
      stdout: """
        <svg xmlns="http://www.w3.org/2000/svg" viewBox="-66 -117 132 234" role="img">
        <title>L</title>
        <rect x="-66" y="-117" width="132" height="234" fill="#fbf6ea"/>
        <g fill="none" stroke="#22303c" stroke-width="9" stroke-linecap="round" stroke-linejoin="round">
        <path d="M0 -70L0 0L38 0" transform="translate(-19 0)" opacity="1">
        </path>
        </g>
        </svg>

        """,
    }
  })
}

test "a pen up to 13 changes the thickness, and nothing else" with scenarios {
  with_tool(() => {
    (pen, arguments) = (each(3..=13), each("LEMON MELON", "--puzzle Listen Silent!"))
    usual = run_command(arguments).stdout
    expect run_command("--pen {pen} {arguments} -o pen.svg") == CommandResult {}
    expect read_file("pen.svg") == usual.replace(`stroke-width="9"`, "stroke-width=\"{pen}\"")
  })
}

test "the boldest pen draws the same O, in a picture that has room for it" with scenarios {
  with_tool(() => {
    expect run_command("--pen 18 O -o o.svg") == CommandResult {}
    expect read_file("o.svg") == """
      <svg xmlns="http://www.w3.org/2000/svg" viewBox="-80 -120 160 240" role="img">
      <title>O</title>
      <rect x="-80" y="-120" width="160" height="240" fill="#fbf6ea"/>
      <g fill="none" stroke="#22303c" stroke-width="18" stroke-linecap="round" stroke-linejoin="round">
      <path d="M30 -70Q0 -70 0 -35Q0 0 30 0Q60 0 60 -35Q60 -70 30 -70" transform="translate(-30 0)" opacity="1">
      </path>
      </g>
      </svg>

      """
  })
}

test "at the boldest pen, the macrons of Rīga līdz are 5 higher than at 13" with scenarios {
  with_tool(() => {
    (pen, height) = each((13, 65), (18, 70))
    expect run_command("--pen {pen} 'Rīga līdz' 'līdz\nRīga' -o riga.svg") == CommandResult {}
    picture = read_file("riga.svg") else panic("nothing was saved")
    expect picture.count("<path d=\"M0 -48L0 0M-13 -{height}L13 -{height}\"") == 2
  })
}

test "--pen works with the other options" with scenarios {
  with_tool(() => {
    pen = each(3..=18)
    phrases = ["ÉTÉ 7", "7 TÉÉ!"].map(text => layout.typeset(text, 4, :puzzle, pen))
    expect run_command("--pen {pen} --puzzle --capitals -w 4 --hold 1s 'Été 7' '7 téé!'").stdout
      == svg.render(film.shoot(phrases, 1s))
  })
}

test "--check gives the same report with any pen" with scenarios {
  with_tool(() => {
    expect run_command("--check --puzzle --pen {each(3..=18)} Dormitory 'Dirty rooms!'")
      == CommandResult { exit_code: 3, stdout: "1 to 2: not an anagram\n  missing: S\n" }
  })
}

test "any other pen is refused with both limits, and nothing is printed or saved" with scenarios {
  with_tool(() => {
    pen = each("2", "19", "0", "-9", "99999999999999999999", "9.5", "9.0", "bold", "''")
    expect run_command("{each("", "--check", "-o pen.svg")} --pen {pen} LEMON MELON")
      == CommandResult {
        exit_code: 2,
        stderr: "letters: --pen has to be a whole number from 3 to 18 (see --help)\n",
      }

    expect read_file("pen.svg") is none
  })
}

test "--help lists --pen" with scenarios {
  with_tool(() => {
    expect run_command("--help").stdout
      .contains("--pen N         how thick the strokes are, from 3 to 18 (9 by default)")
  })
}

test "--help explains --" with scenarios {
  with_tool(() => {
    expect run_command("--help").stdout.contains("Put -- before the phrases")
  })
}

fn digest_of(arguments: Str) -> Text {
  codec.hex(sha256.sha256(run_command(arguments).stdout)).first_bytes(16)
}

// These are the digests of what the program drew before it had --puzzle and --check.
test "without the newer options, the pictures are as they were" with scenarios {
  with_tool(() => {
    (arguments, digest) = each(
      ("LEMON MELON", "4e8f341382d3079f"),
      ("Listen Silent! 'Tinsels, 7s'", "62cbb982137a2a4a"),
      (`-w 9 "A decimal point" "I'm a dot in place!"`, "ead1d3b05b90c305"),
      (`--capitals "Slot machines" "Cash lost in 'em" ""`, "f4867a0f1ba90f3e"),
      ("'one,\ntwo' 'one\ntwo.'", "ba5ea47faa7940ea"),
      ("'Î Wig, été' 'î wIG ÉTÉ'", "9162e225babc4134"),
    )
    expect digest_of("{each("", "--pen 9")} {arguments}") == digest
  })
}

// And these are of what it drew before it had --pen.
test "a puzzler's pictures are as they were" with scenarios {
  with_tool(() => {
    (arguments, digest) = each(
      ("Listen Silent!", "c8ad5a3fe9627553"),
      ("-w 9 'Clint Eastwood' 'Old West action'", "262f3f46c7054536"),
      ("'Î Wig, été' 'î wIG ÉTÉ'", "ba59e486bdf76641"),
    )
    expect digest_of("--puzzle {each("", "--pen 9")} {arguments}") == digest
  })
}

// Here nearly every letter changes lines, and some get stuck and have to go by the margin.
test "phrases of up to 100 characters get the picture that they always have" with scenarios {
  set_time_limit(120s)
  with_tool(() => {
    (a, b) = ("aaaa ".repeat(10), "bbbb ".repeat(10))
    expect digest_of("'{a}{b}' '{b}{a}'") == "6cfbae18e75feb6e"
  })
}

test "an accent or a line ending doesn't take a phrase past 100 characters" with scenarios {
  with_tool(() => {
    (a, b) = ("é é é".pad_end(50), "W W W".pad_end(50))
    expect drawing(unicode.nfd("-w 1 '{a}{b}\r\n' '{b}{a}'"))
      == drawing("-w 1 'é é é W W W' 'W W W é é é'")
  })
}

// Some hoppers here only get a route at their second try, and some need square corners.
test "a phrase of over 100 characters has just this picture" with scenarios {
  set_time_limit(120s)
  with_tool(() => {
    (a, b) = ("WWW ".repeat(12), "WM ".repeat(12))
    expect digest_of("-w 20 '{(a + b).pad_end(101)}' '{b}{a}'") == "bed2cc513886d3ad"
  })
}

test "a crowd of over 100 characters has just this picture" with scenarios {
  set_time_limit(120s)
  with_tool(() => {
    (a, b) = ("aaaa ".repeat(12), "bbbb ".repeat(12))
    expect digest_of("'{a}{b}' '{b}{a}'") == "9fc178d9a2b7b1ef"
  })
}
