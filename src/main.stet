// letters [OPTIONS] PHRASE...
import cli
import io
import system
import unicode
import ./anagrams
import ./counting { Counting }
import ./film
import ./font { Pen }
import ./layout
import ./svg

type Width = Int where it >= 1, "has to be at least 1"
type Hold = Duration where 100ms <= it <= 1m, "has to be from 100ms to 60s"
type Phrases = List<Text> where it.size > 0

// It's read from its own text, so that even a number too long for an Int is told the limits.
data PenChoice { thickness: Pen }

PenChoice is Shown {
  fn text(self) -> Text { "{@thickness}" }
}

PenChoice is FromText {
  misfit = "has to be a whole number from 3 to 18"
  fn read(text: Str) -> PenChoice? { PenChoice { thickness: try Pen.of(try text.to_int()) } }
}

// Animates each phrase rearranging into the next, and the last into the first, as a looping SVG.
// Put -- before the phrases if one begins with a dash. Every word after -- is a phrase.
data Options {
  phrases: Phrases,
  out: cli.File?,   // save the SVG here instead of printing it
  width: Width?,    // wrap lines at this many characters (default: 20, or more for long phrases)
  hold: Hold = 2s,  // how long each phrase rests
  capitals: Bool,   // draw every letter as a capital, so that Listen is an anagram of Silent
  puzzle: Bool,     // ignore case and punctuation, as puzzlers do, but keep the spelling
  check: Bool,      // instead of the picture, report which are anagrams, and what's over or short

  // how thick the strokes are, from 3 to 18
  pen: PenChoice = PenChoice { thickness: font.default_pen },
}
  where not check or phrases.size >= 2, "--check needs two phrases, or more",
    not check or out is none, "--check prints its report, so it can't be used with -o"

Options is cli.Cli {
  phrases as "PHRASE",
  out as "-o --out FILE",
  width as "-w --width N",
  hold as "--hold TIME",
  pen as "--pen N"
}

fn report(exit_code: u8, message: Str) -> u8 {
  io.report(exit_code, "letters: {system.unquoted_line(message)}")
}

fn describe(char: Char) -> Text {
  code = "U+{Int(char).hex(4).upper_ascii()}"
  if char.is_unsafe_to_print() or char.is_space() { code } else { "{char} ({code})" }
}

fn print_check(phrases: [layout.Phrase]) -> u8 {
  checked = anagrams.check(phrases)
  io.write_stdout(checked.text) catch e { return report(1, "{e}") }
  if checked.are_all_anagrams { 0 } else { 3 }
}

// cli would read such a word as -o and a file's name, though it's as likely to be a phrase.
fn word_joined_to_o() -> Text? {
  for word in Env.args() {
    if word == "--" { break }
    if word.starts_with("-o") and word != "-o" { return copy Str(word) }
  }

  none
}

fn main() -> u8 {
  if word_joined_to_o() is some(word) {
    advice = "If it's a phrase, put -- before the phrases. To save a file, put a space after -o"
    return report(2, "\"{word}\" isn't an option. {advice}")
  }

  options = cli.read<Options>("letters") catch e { return cli.report(e) }
  texts = options.phrases
    .map(text => layout.plain(text))
    .map(text => if options.capitals { unicode.upper(text) } else { text })

  // A report doesn't depend on where the lines break, and wide ones are slow to even out.
  width = if options.check { 1 } else { options.width else layout.suitable_width(texts) }
  counting: Counting = if options.puzzle { :puzzle } else { :exact }
  var phrases = List<layout.Phrase>()
  for text in texts {
    if system.raw_name_bytes(text).utf8() is none {
      return report(2, "phrase {phrases.size + 1} isn't UTF-8")
    }

    phrases.push(layout.typeset(text, width, counting, options.pen.thickness) catch e {
      return report(2, "phrase {phrases.size + 1}: the font has no {describe(e.char)}")
    })
  }

  if options.check { return print_check(phrases) }
  picture = svg.render(film.shoot(phrases, options.hold))
  io.save_or_print(options.out?.path(), add => add(picture)) catch e { return report(1, "{e}") }

  0
}
