// letters [OPTIONS] PHRASE
import cli
import io
import system
import ./layout
import ./svg

type Width = Int where it >= 1, "has to be at least 1"

// Draws a phrase as an SVG.
data Options {
  phrase: Text,
  out: cli.File?,     // save the SVG here instead of printing it
  width: Width = 20,  // wrap lines at this many characters
}

Options is cli.Cli {
  phrase as "PHRASE", out as "-o --out FILE", width as "-w --width N"
}

fn report(exit_code: u8, message: Str) -> u8 {
  io.report(exit_code, "letters: {system.unquoted_line(message)}")
}

fn describe(char: Char) -> Text {
  code = "U+{Int(char).hex(4).upper_ascii()}"
  if char.is_unsafe_to_print() or char.is_space() { code } else { "{char} ({code})" }
}

fn main() -> u8 {
  options = cli.read<Options>("letters") catch e { return cli.report(e) }
  phrase = layout.typeset(options.phrase, options.width) catch e {
    return report(2, "the font has no {describe(e.char)}")
  }

  picture = svg.render(phrase)
  io.save_or_print(options.out?.path(), add => add(picture)) catch e { return report(1, "{e}") }

  0
}
