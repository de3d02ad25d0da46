// Draws the SVG's own strokes as blocks, and compares them with specimen.txt, where anyone can read
// each shape under its label. The other tests know a letter by the table that drew it, so only this
// one would notice a b that looks like a d.
//
// After changing a shape, look at the new one before you put it in that file.
import ./film
import ./layout
import ./svg

const sheet: [u8] = embed "specimen.txt"

// In the font's units. A line of the sheet is two pixels high.
const pixel = 6.0
const pen_radius = 4.5
const top = -102.0
const line_count = 11

// A cell's width in pixels.
const narrow_cell = 12
const wide_cell = 15

type Spot = (F64, F64)

// Closely spaced spots along the middle of the strokes that the command writes for a character.
fn pen_spots(char: Char) -> List<Spot> {
  picture = svg.render(film.shoot([layout.typeset("{char}", 20)], 1s))
  path = (picture.cut_text(`<path d="`).1 else panic("nothing was drawn")).cut('"').0
  commands = path.replace("M", ";M ").replace("L", ";L ").replace("Q", ";Q ")
  var spots = List<Spot>(), pen = (0.0, 0.0)
  for command in commands.trim_prefix(";").split(';') {
    numbers = command[1..].words().map(word => word.to_float() else panic("bad number"))
    (control, end) = match (command[0], numbers) {
      ('M' | 'L', [x, y]) => ((x, y), (x, y))
      ('Q', [cx, cy, x, y]) => ((cx, cy), (x, y))
      else => panic("bad command")
    }

    if command[0] != 'M' {
      for step in 0..=60 {
        part = F64(step) / 60.0
        spots.push(along(along(pen, control, part), along(control, end, part), part))
      }
    }

    pen = end
  }

  spots
}

fn along(from: Spot, to: Spot, part: F64) -> Spot {
  (from.0 + (to.0 - from.0) * part, from.1 + (to.1 - from.1) * part)
}

// The label, and the lines of blocks below it.
fn cell(char: Char) -> List<Text> {
  spots = pen_spots(char)
  left = spots.map(spot => spot.0).min_by(x => x) else panic("there's no ink")
  width = if spots.any(spot => spot.0 - left > 54.0) { wide_cell } else { narrow_cell }
  var lines: List<Text> = ["{char}".pad_end(width)]
  for number in 0..line_count {
    var line = ""
    for column in 0..width {
      (x, y) = (left + pixel * F64(column), top + 2.0 * pixel * F64(number))
      line.add(block(is_inked(spots, x, y), is_inked(spots, x, y + pixel)))
    }

    lines.push(line)
  }

  lines
}

fn is_inked(spots: [Spot], x: F64, y: F64) -> Bool {
  spots.any(spot => (spot.0 - x).powi(2) + (spot.1 - y).powi(2) < pen_radius.powi(2))
}

table block(upper: Bool, lower: Bool) -> Str {
  true  | true  => "█"
  true  | false => "▀"
  false | true  => "▄"
  false | false => " "
}

// Every character that has strokes of its own. font.tests shows that the other accented letters are
// made of these same parts.
const repertoire = """
  ABCDEFGH IJKLMNOP QRSTUVW XYZabcde fghijklm nopqrstu vwxyz012 3456789&
  .,:;!?'" ‘’“”-–—… _()[]\{}| /\\@#$%* +=<>^`~ àáâãāäåǎ çģîĵ
  """

fn row_lines(row: Str) -> List<Text> {
  cells = row.char_list().map(char => cell(char))
  List.filled_by(line_count + 1, at => "{cells.map(lines => lines[at]).join("").trim_end()}")
}

test "every character looks as it does on the specimen sheet" {
  expected = (sheet.utf8() else panic("the sheet isn't text")).lines()
  drawn = repertoire.words().list().flat_map(row => row_lines(row))
  expect drawn.size == expected.size
  for at, line in drawn { expect (at + 1, line) == (at + 1, "{expected[at]}") }
}

test "the sheet has all of printable ASCII" {
  for code in 33..=126 { expect repertoire.has(u8(code)) }
}
