// These tests run the real main on a simulated machine, and check that the phrases and the options
// reach the picture. Those in command/ run it too, with a file for each of its other subjects.
import server/scenarios { CommandResult, read_file, run_command }

pub fn with_tool(scene: fn()) { scenarios.run(main, autostart: false, scene) }

test "the picture is the film of all the phrases, in the order given" with scenarios {
  with_tool(() => {
    phrases = ["bad", "Dab", "", "a\nbé", "bad"].map(text => layout.typeset(text, 20))
    expect run_command("bad Dab '' 'a\nbé' bad").stdout == svg.render(film.shoot(phrases, 2s))
  })
}

test "case is kept, unless capitals are asked for" with scenarios {
  with_tool(() => {
    expect run_command("Listen Silent").stdout.contains(`attributeName="opacity"`)
    expect not run_command("LISTEN SILENT").stdout.contains(`attributeName="opacity"`)
    expect run_command("Listen Silent --capitals") == run_command("LISTEN SILENT")
  })
}

test "the width and the hold are the user's to choose" with scenarios {
  with_tool(() => {
    expect run_command("'AB CD' --width 2") == run_command("'AB\nCD'")
    expect run_command("'AB CD'") != run_command("'AB\nCD'")

    // There are two rests, and two changes of 0.8 s each.
    expect run_command("A B").stdout.contains(`dur="5.6s"`)
    expect run_command("A B --hold 3s").stdout.contains(`dur="7.6s"`)
  })
}

test "a long phrase gets wider lines, unless a width is given" with scenarios {
  with_tool(() => {
    text = "word ".repeat(25)
    expect run_command("'{text}'") == run_command("'{text}' --width 41")
    expect run_command("'{text}'") != run_command("'{text}' --width 20")
  })
}

test "--puzzle can be combined with -w, --hold, --capitals and -o" with scenarios {
  with_tool(() => {
    phrases = ["Clint Eastwood", "Old West action"].map(text => layout.typeset(text, 9, :puzzle))
    expect run_command("--puzzle 'Clint Eastwood' 'Old West action' -w 9 --hold 1s").stdout
      == svg.render(film.shoot(phrases, 1s))
    expect run_command("--puzzle --capitals Listen Silent!")
      == run_command("--puzzle LISTEN SILENT!")
    expect run_command("--puzzle Listen Silent! -o listen.svg") == CommandResult {}
    expect read_file("listen.svg") == run_command("--puzzle Listen Silent!").stdout
  })
}

test "mistakes on the command line exit with 2, and a failed save with 1" with scenarios {
  with_tool(() => {
    expect run_command("").exit_code == 2
    expect run_command("A --width 0").exit_code == 2
    expect run_command("A --hold 0s").exit_code == 2
    expect run_command("A -o missing/a.svg").exit_code == 1
  })
}

test "--help gives the pen's limits and its default" with scenarios {
  with_tool(() => {
    expect run_command("--help").stdout
      .contains("--pen N         how thick the strokes are, from 3 to 18 (9 by default)")
  })
}

test "--help says how to give a phrase that begins with a dash" with scenarios {
  with_tool(() => {
    expect run_command("--help").stdout.contains("Put -- before the phrases")
  })
}
