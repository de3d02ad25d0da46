// The picture goes where the user asked, and no other file is ever written.
import server/scenarios { CommandResult, main_host, read_file, run_command, write_file }
import ../main { with_tool }

test "the picture is printed, or saved in the file after -o" with scenarios {
  with_tool(() => {
    printed = run_command("LEMON MELON")
    expect printed.exit_code == 0 and printed.stdout.starts_with("<svg ")
    expect run_command("LEMON MELON -o lemon.svg") == CommandResult {}
    expect read_file("lemon.svg") == printed.stdout
  })
}

test "a save to a folder that isn't there fails, and says which" with scenarios {
  with_tool(() => {
    failure = run_command("LEMON MELON -o missing/lemon.svg")
    expect failure.exit_code == 1 and failure.stdout == "" and failure.stderr.contains("missing")
    expect read_file("missing/lemon.svg") is none
  })
}

test "--out= and -w take a value that's joined to them, even a name that begins with -o"
    with scenarios {
  with_tool(() => {
    expect run_command("-w2 'AB CD' --out=-ology") == CommandResult {}
    expect read_file("-ology") == run_command("'AB\nCD'").stdout
  })
}

test "a phrase that begins with -o overwrites no file, and is refused unless it's after --"
    with scenarios {
  with_tool(() => {
    write_file("logy", "my notes\n")
    expect run_command("-ology gooly") == CommandResult {
      exit_code: 2,
      stderr: "letters: \"-ology\" isn't an option. If it's a phrase, put -- before the phrases. "
        + "To save a file, put a space after -o\n",
    }

    expect run_command("--check -- -ology gooly")
      == CommandResult { exit_code: 3, stdout: "1 to 2: not an anagram\n  spare: -\n" }
    expect run_command("-- -ology gooly").stdout.contains("<title>-ology → gooly</title>")
    expect read_file("logy") == "my notes\n"
  })
}

// Options, their values and phrases, which can be taken for one another.
const confusing_words: List<Text> = [
  "-o", "--out", "--out=a", "--", "-w5", "-oa", "-o b", "-ho", "a", "b",
]

// The files that a command line names, by README.md's rule.
fn named_files(words: [Text]) -> List<Text> {
  var names = List<Text>()
  for at, word in words {
    if word == "--" { break }
    if word.strip_prefix("--out=") is some(name) { names.push(name) }
    if word is "-o" | "--out" and words.get(at + 1) is some(name) { names.push(name) }
  }

  names
}

test "whatever the command line, no file is written unless it was named" with scenarios {
  with_tool(() => {
    (first, second) = (each(confusing_words), each(confusing_words))
    for third in confusing_words {
      words: List<Text> = [first, second, third, "phrase"]
      _ = run_command(words.map(word => "'{word}'").join(" "))
      written = main_host().edit_disk((edit disk) => replace(edit disk.files, Map()).keys())
      expect (words, written.filter(name => not named_files(words).has(name))) == (words, [])
    }
  })
}
