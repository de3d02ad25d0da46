// These tests run the real main on a simulated machine, and check that the phrases and the options
// reach the picture. Those in command/ run it too, with a file for each of its other subjects.
import server/scenarios { CommandResult, read_file, run_command }

pub fn with_tool(scene: fn()) { scenarios.run(main, autostart: false, scene) }

test "the picture is the film of all the phrases, in the order given" with scenarios {
  with_tool(() => {
    phrases = ["bad", "Dab", "", "a\nbé", "bad"].map(text => layout.typeset(text, 20))
    expect run_command("bad Dab '' 'a\nbé' bad").stdout == svg.render(film.shoot(phrases, 2s))
  })
}

test "case is kept, unless capitals are asked for" with scenarios {
  with_tool(() => {
    expect run_command("Listen Silent").stdout.contains(`attributeName="opacity"`)
    expect not run_command("LISTEN SILENT").stdout.contains(`attributeName="opacity"`)
    expect run_command("Listen Silent --capitals") == run_command("LISTEN SILENT")
  })
}

test "the width and the hold are the user's to choose" with scenarios {
  with_tool(() => {
    expect run_command("'AB CD' --width 2") == run_command("'AB\nCD'")
    expect run_command("'AB CD'") != run_command("'AB\nCD'")

    // There are two rests, and two changes of 0.8 s each.
    expect run_command("A B").stdout.contains(`dur="5.6s"`)
    expect run_command("A B --hold 3s").stdout.contains(`dur="7.6s"`)
  })
}

test "a width of 1 puts each word on its own line, and centers it" with scenarios {
  with_tool(() => {
    expect run_command("-w 1 'L <'") == CommandResult {
      stdout: """
        <svg xmlns="http://www.w3.org/2000/svg" viewBox="-66 -171 132 342" role="img">
        <title>L &lt;</title>
        <rect x="-66" y="-171" width="132" height="342" fill="#fbf6ea"/>
        <g fill="none" stroke="#22303c" stroke-width="9" stroke-linecap="round" stroke-linejoin="round">
        <path d="M0 -70L0 0L38 0" transform="translate(-19 -54)" opacity="1">
        </path>
        <path d="M36 -53L0 -33L36 -13" transform="translate(-18 54)" opacity="1">
        </path>
        </g>
        </svg>

        """,
    }
  })
}

test "a long phrase gets wider lines, unless a width is given" with scenarios {
  with_tool(() => {
    text = "word ".repeat(25)
    expect run_command("'{text}'") == run_command("'{text}' --width 41")
    expect run_command("'{text}'") != run_command("'{text}' --width 20")
  })
}

test "with --puzzle, one path takes both cases of a letter" with scenarios {
  with_tool(() => {
    expect run_command("--puzzle --hold 400ms M m") == CommandResult {
      stdout: """
        <svg xmlns="http://www.w3.org/2000/svg" viewBox="-77 -117 154 234" role="img">
        <title>M → m</title>
        <rect x="-77" y="-117" width="154" height="234" fill="#fbf6ea"/>
        <g fill="none" stroke="#22303c" stroke-width="9" stroke-linecap="round" stroke-linejoin="round">
        <path d="M0 0L0 -70L30 -20L60 -70L60 0" transform="translate(-30 0)" opacity="1">
        <animate attributeName="d" calcMode="discrete" dur="1s" repeatCount="indefinite" keyTimes="0;0.45;0.95;1" values="M0 0L0 -70L30 -20L60 -70L60 0;M0 -48L0 0M0 -29Q0 -48 16 -48Q30 -48 30 -31L30 0M30 -29Q30 -48 46 -48Q60 -48 60 -31L60 0;M0 0L0 -70L30 -20L60 -70L60 0;M0 0L0 -70L30 -20L60 -70L60 0"/>
        </path>
        </g>
        </svg>

        """,
    }
  })
}

test "--puzzle can be combined with -w, --hold, --capitals and -o" with scenarios {
  with_tool(() => {
    phrases = ["Clint Eastwood", "Old West action"].map(text => layout.typeset(text, 9, :puzzle))
    expect run_command("--puzzle 'Clint Eastwood' 'Old West action' -w 9 --hold 1s").stdout
      == svg.render(film.shoot(phrases, 1s))
    expect run_command("--puzzle --capitals Listen Silent!")
      == run_command("--puzzle LISTEN SILENT!")
    expect run_command("--puzzle Listen Silent! -o listen.svg") == CommandResult {}
    expect read_file("listen.svg") == run_command("--puzzle Listen Silent!").stdout
  })
}

test "mistakes on the command line exit with 2, and a failed save with 1" with scenarios {
  with_tool(() => {
    expect run_command("").exit_code == 2
    expect run_command("A --width 0").exit_code == 2
    expect run_command("A --hold 0s").exit_code == 2
    expect run_command("A -o missing/a.svg").exit_code == 1
  })
}

test "a hold that's just too short is refused with its limits" with scenarios {
  with_tool(() => {
    expect run_command("--hold 99ms LEMON MELON") == CommandResult {
      exit_code: 2,
      stderr: "letters: --hold: has to be from 100ms to 60s (see --help)\n",
    }
  })
}

test "--help gives the pen's limits and its default" with scenarios {
  with_tool(() => {
    expect run_command("--help").stdout
      .contains("--pen N         how thick the strokes are, from 3 to 18 (9 by default)")
  })
}

test "--help says how to give a phrase that begins with a dash" with scenarios {
  with_tool(() => {
    expect run_command("--help").stdout.contains("Put -- before the phrases")
  })
}
