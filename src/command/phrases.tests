// A phrase gives the same picture however it was typed or pasted, and one that can't be drawn is
// refused.
import unicode
import server/scenarios { CommandResult, read_file, run_command }
import ../film
import ../layout
import ../main { with_tool }
import ../svg

test "a character that can't be drawn is refused, and nothing is saved" with scenarios {
  with_tool(() => {
    expect run_command("cat 猫 -o cat.svg")
      == CommandResult { exit_code: 2, stderr: "letters: phrase 2: the font has no 猫 (U+732B)\n" }
    expect read_file("cat.svg") is none
    expect run_command("'a\u{2009}b'").stderr == "letters: phrase 1: the font has no U+2009\n"
    expect run_command("--check re\u{2011}sign singer") == CommandResult {
      exit_code: 2,
      stderr: "letters: phrase 1: the font has no \u{2011} (U+2011)\n",
    }
  })
}

test "a phrase that begins with a dash and a tab or a no-break space needs --" with scenarios {
  with_tool(() => {
    phrase = each("-\ta", "-\u{a0}a")
    expect run_command("'{phrase}'").exit_code == 2
    typed = run_command("'- a'")
    expect typed.exit_code == 0 and run_command("-- '{phrase}'") == typed
  })
}

table Word | text: Str {
  plain    | "tea"
  acute    | "été"
  mixed    | "Ångström"
  cedilla  | "ça"
}

// The title quotes the phrases as they were typed.
fn drawing(arguments: Str) -> Text {
  run_command(arguments).stdout.cut_text("</title>").1 else panic("there's no picture")
}

test "the picture is the same however the accents were typed" (words: List<Word>) with scenarios {
  with_tool(() => {
    arguments = "'{words.map(word => word.text).join(" ")}' {each("", "--capitals", "--width 9")}"
    expect drawing(unicode.nfd(arguments)) == drawing(arguments)
  })
}

// A phrase of over 100 characters gets another search for routes, and so another picture.
test "an accent or a line ending doesn't take a phrase past 100 characters" with scenarios {
  with_tool(() => {
    (a, b) = ("é é é".pad_end(50), "W W W".pad_end(50))
    expect drawing(unicode.nfd("-w 1 '{a}{b}\r\n' '{b}{a}'"))
      == drawing("-w 1 'é é é W W W' 'W W W é é é'")
  })
}

test "pasted text may have tabs, no-break spaces and Windows line endings" with scenarios {
  with_tool(() => {
    expect run_command("--check --capitals 'Clint\u{a0}Eastwood\r' 'Old\tWest\r\naction\u{202f}!'")
      == CommandResult { exit_code: 3, stdout: "1 to 2: not an anagram\n  missing: !\n" }
    expect run_command("'L\r\n\n'") == run_command("L")
  })
}

// A piece of pasted text, and how it would be typed. The lone CR has a letter after it, so that it
// can't join the next piece's newline.
table Piece      | pasted: Str | typed: Str {
  word           | "tea"       | "tea"
  space          | " "         | " "
  tab            | "\t"        | " "
  no_break       | "\u{a0}"    | " "
  narrow         | "\u{202f}"  | " "
  new_line       | "\n"        | "\n"
  windows        | "\r\n"      | "\n"
  lone_return    | "\ra"       | "\na"
  return_windows | "\r\r\n"    | "\n\n"
}

type Pieces = List<Piece> where it.size <= 12

test "pasted text gives just the picture and the report that it would if typed" (pieces: Pieces)
    with scenarios {
  with_tool(() => {
    // The full stop keeps the pieces' newlines from being at the very end.
    body = pieces.map(piece => piece.pasted).join("") + "."
    plain = pieces.map(piece => piece.typed).join("") + "."
    (ending, plain_ending) =
      each(("", ""), ("\n", ""), ("\r", ""), ("\r\n\r\n", ""), ("\n\t\r", "\n "))
    options = each("", "-w 3", "--check --puzzle")
    typed = run_command("{options} '{plain}{plain_ending}' eat")
    expect typed.stderr == ""
    expect run_command("{options} '{body}{ending}' eat") == typed
  })
}

test "a phrase with a newline after it rests in the middle" with scenarios {
  with_tool(() => {
    expect run_command("'LEMON\n' MELON") == run_command("LEMON MELON")
  })
}

test "newlines stay unless they're at the very end" with scenarios {
  with_tool(() => {
    text = each("\nL", "L\n\nL", "L\n ")
    expect run_command("'{text}'").stdout == svg.render(film.shoot([layout.typeset(text, 20)], 2s))
  })
}

test "line endings don't widen the lines" with scenarios {
  with_tool(() => {
    text = "a well-lit unfurnished"
    expect run_command("'{text}{"\r\n".repeat(40)}'") == run_command("'{text}'")
  })
}
