// letters [OPTIONS] PHRASE...
import cli
import io
import system
import ./anagrams
import ./film
import ./font { Pen }
import ./input
import ./layout { Phrase }
import ./svg

type Width = Int where it >= 1, "has to be at least 1"
type Hold = Duration where 100ms <= it <= 1m, "has to be from 100ms to 60s"
type Phrases = List<Text> where it.size > 0

// It's read from its own text, so that even a number too long for an Int is told the limits.
data PenChoice { thickness: Pen }

PenChoice is Shown {
  fn text(self) -> Text { "{@thickness}" }
}

PenChoice is FromText {
  misfit = "has to be a whole number from 3 to 18"
  fn read(text: Str) -> PenChoice? { PenChoice { thickness: try Pen.of(try text.to_int()) } }
}

// Animates each phrase rearranging into the next, and the last into the first, as a looping SVG.
// Put -- before the phrases if one begins with a dash. Every word after -- is a phrase.
data Options {
  phrases: Phrases,
  out: cli.File?,   // save the SVG here instead of printing it
  width: Width?,    // wrap lines at this many characters (default: 20, or more for long phrases)
  hold: Hold = 2s,  // how long each phrase rests
  capitals: Bool,   // draw every letter as a capital, so that Listen is an anagram of Silent
  puzzle: Bool,     // ignore case and punctuation, as puzzlers do, but keep the spelling
  check: Bool,      // instead of the picture, report which are anagrams, and what's over or short

  // how thick the strokes are, from 3 to 18
  pen: PenChoice = PenChoice { thickness: font.default_pen },
}
  where not check or phrases.size >= 2, "--check needs two phrases, or more",
    not check or out is none, "--check prints its report, so it can't be used with -o"

Options is cli.Cli {
  phrases as "PHRASE",
  out as "-o --out FILE",
  width as "-w --width N",
  hold as "--hold TIME",
  pen as "--pen N"
}

fn Options.style(self) -> input.Style {
  input.Style {
    is_in_capitals: @capitals,

    // A report doesn't depend on where the lines break, and wide ones are slow to even out.
    width: if @check { 1 } else { @width },
    counting: if @puzzle { :puzzle } else { :exact },
    pen: @pen.thickness,
  }
}

// Returns the exit code.
fn print_error(exit_code: u8, message: Str) -> u8 {
  io.report(exit_code, "letters: {system.unquoted_line(message)}")
}

fn print_report(phrases: [Phrase]) -> u8 {
  report = anagrams.check(phrases)
  io.write_stdout(report.text) catch e { return print_error(1, "{e}") }
  if report.are_all_anagrams { 0 } else { 3 }
}

fn save_or_print_picture(phrases: [Phrase], options: Options) -> u8 {
  picture = svg.render(film.shoot(phrases, options.hold))
  io.save_or_print(options.out?.path(), add => add(picture)) catch e {
    return print_error(1, "{e}")
  }

  0
}

// cli would read the phrase -ology as `-o logy`, and save the picture over a file that the user
// never named. So this finds any longer word that begins with -o, before cli sees it.
fn word_that_could_overwrite_a_file() -> Text? {
  for word in Env.args() {
    if word == "--" { break }
    if word.starts_with("-o") and word != "-o" { return copy Str(word) }
  }

  none
}

fn main() -> u8 {
  if word_that_could_overwrite_a_file() is some(word) {
    advice = "If it's a phrase, put -- before the phrases. To save a file, put a space after -o"
    return print_error(2, "\"{word}\" isn't an option. {advice}")
  }

  options = cli.read<Options>("letters") catch e { return cli.report(e) }
  phrases = input.to_phrases(options.phrases, options.style()) catch refusal {
    return print_error(2, refusal.message())
  }

  if options.check { print_report(phrases) } else { save_or_print_picture(phrases, options) }
}
