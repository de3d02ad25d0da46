// --pen draws the same letters as thick as it was asked to, and refuses a thickness that it can't.
import server/scenarios { CommandResult, read_file, run_command }
import ../film
import ../layout
import ../main { with_tool }
import ../svg

test "a pen of 9 draws exactly this L" with scenarios {
  with_tool(() => {
    expect run_command("--pen 9 L") == CommandResult {
      stdout: """
        <svg xmlns="http://www.w3.org/2000/svg" viewBox="-66 -117 132 234" role="img">
        <title>L</title>
        <rect x="-66" y="-117" width="132" height="234" fill="#fbf6ea"/>
        <g fill="none" stroke="#22303c" stroke-width="9" stroke-linecap="round" stroke-linejoin="round">
        <path d="M0 -70L0 0L38 0" transform="translate(-19 0)" opacity="1">
        </path>
        </g>
        </svg>

        """,
    }
  })
}

test "a pen up to 13 changes the thickness, and nothing else" with scenarios {
  with_tool(() => {
    (pen, arguments) = (each(3..=13), each("LEMON MELON", "--puzzle Listen Silent!"))
    usual = run_command(arguments).stdout
    expect run_command("--pen {pen} {arguments} -o pen.svg") == CommandResult {}
    expect read_file("pen.svg") == usual.replace(`stroke-width="9"`, "stroke-width=\"{pen}\"")
  })
}

test "the boldest pen draws an O with its usual strokes, in a picture that has room for it"
    with scenarios {
  with_tool(() => {
    expect run_command("--pen 18 O -o o.svg") == CommandResult {}
    expect read_file("o.svg") == """
      <svg xmlns="http://www.w3.org/2000/svg" viewBox="-80 -120 160 240" role="img">
      <title>O</title>
      <rect x="-80" y="-120" width="160" height="240" fill="#fbf6ea"/>
      <g fill="none" stroke="#22303c" stroke-width="18" stroke-linecap="round" stroke-linejoin="round">
      <path d="M30 -70Q0 -70 0 -35Q0 0 30 0Q60 0 60 -35Q60 -70 30 -70" transform="translate(-30 0)" opacity="1">
      </path>
      </g>
      </svg>

      """
  })
}

test "the boldest pen raises the macrons of Rīga līdz, so that ī doesn't read as a T"
    with scenarios {
  with_tool(() => {
    (pen, height) = each((13, 65), (18, 70))
    expect run_command("--pen {pen} 'Rīga līdz' 'līdz\nRīga' -o riga.svg") == CommandResult {}
    picture = read_file("riga.svg") else panic("nothing was saved")
    expect picture.count("<path d=\"M0 -48L0 0M-13 -{height}L13 -{height}\"") == 2
  })
}

test "the boldest pen raises an accent above a letter, and leaves a cedilla where it is"
    with scenarios {
  with_tool(() => {
    expect run_command("--pen 18 īç") == CommandResult {
      stdout: """
        <svg xmlns="http://www.w3.org/2000/svg" viewBox="-94 -120 188 240" role="img">
        <title>īç</title>
        <rect x="-94" y="-120" width="188" height="240" fill="#fbf6ea"/>
        <g fill="none" stroke="#22303c" stroke-width="18" stroke-linecap="round" stroke-linejoin="round">
        <path d="M0 -48L0 0M-13 -70L13 -70" transform="translate(-31 0)" opacity="1">
        </path>
        <path d="M35 -41Q30 -48 21 -48Q0 -48 0 -24Q0 0 21 0Q30 0 35 -7M18 0L17 8Q25 9 25 14Q25 20 13 20" transform="translate(9 0)" opacity="1">
        </path>
        </g>
        </svg>

        """,
    }
  })
}

test "--pen can be combined with --puzzle, --capitals, -w and --hold" with scenarios {
  with_tool(() => {
    pen = each(3..=18)
    phrases = ["ÉTÉ 7", "7 TÉÉ!"].map(text => layout.typeset(text, 4, :puzzle, pen))
    expect run_command("--pen {pen} --puzzle --capitals -w 4 --hold 1s 'Été 7' '7 téé!'").stdout
      == svg.render(film.shoot(phrases, 1s))
  })
}

test "a pen that isn't a whole number from 3 to 18 is refused, and nothing is printed or saved"
    with scenarios {
  with_tool(() => {
    pen = each("2", "19", "0", "-9", "99999999999999999999", "9.5", "9.0", "bold", "''")
    expect run_command("{each("", "--check", "-o pen.svg")} --pen {pen} LEMON MELON")
      == CommandResult {
        exit_code: 2,
        stderr: "letters: --pen has to be a whole number from 3 to 18 (see --help)\n",
      }

    expect read_file("pen.svg") is none
  })
}
