// Turns a character into the strokes that draw it, and the box that they stay in.
import unicode
import ./geometry { Point, Rect }
import ./strokes

// The thickness of the strokes.
pub type Pen = Int where 3 <= it <= 18

pub const default_pen = 9
pub const capital_height = 70
const usual_margin = 7

// From the top of a letter to the bottom of its accent.
const accent_gap = 15

// The boldest pen that leaves paper in that gap. A bolder one raises the accent by the difference.
const boldest_for_gap = 13

pub type Segment = move(Point) | line(Point) | curve(control: Point, end: Point)

// The origin is on the baseline, near the letter's left edge.
pub data Glyph { segments: List<Segment>, box: Rect }

// A character as it's drawn, with its glyph's box.
pub data Shape { char: Char, box: Rect }

// The box is the one that holds the character's ink when it's drawn with this pen.
pub spec fn Shape.suits(self, pen: Pen) -> Bool { glyph(@char, pen)?.box == @box }

// How far a box reaches past the middle of a stroke. It's more than half the pen, so there's paper
// between two letters even when their boxes touch. Only the boldest pens need more than the usual.
fn box_margin(pen: Pen) -> Int { max(usual_margin, pen / 2 + 1) }

// The pen never reaches the edge of the box, at a stroke's ends or at a curve's control point.
spec fn Glyph.holds_its_ink(self, pen: Pen) -> Bool {
  every segment in @segments {
    match segment {
      :move(end) | :line(end) => has_room_for_pen(@box, end, pen)
      :curve(control, end) =>
        has_room_for_pen(@box, control, pen) and has_room_for_pen(@box, end, pen)
    }
  }
}

spec fn has_room_for_pen(box: Rect, at: Point, pen: Pen) -> Bool {
  2 * min(min(at.x - box.left, box.right - at.x), min(at.y - box.top, box.bottom - at.y)) > pen
}

// Returns none for a character that the font doesn't have. The pen only affects the box, and the
// height of an accent above a letter.
pub fn glyph(char: Char, pen: Pen = default_pen) -> Glyph? {
  claim if result is some(drawn) { drawn.box.has_area() and drawn.holds_its_ink(pen) }

  Drawing { body, accent_above } = try drawing(char)
  lift = Point { x: 0, y: -max(0, pen - boldest_for_gap) }
  Glyph(body + accent_above.map(segment => segment.placed(lift)), pen)
}

fn Glyph.new(take segments: List<Segment>, pen: Pen) -> Glyph {
  claim result.box.has_area() and result.holds_its_ink(pen)

  Glyph { segments, box: extent(segments).grown(box_margin(pen)) }
}

// Every pen has the same characters, with the same strokes, except that an accent above a letter
// rises one unit for each unit of pen over 13.
claim every char: Char, pen: Pen {
  if glyph(char, pen) returns chosen {
    if drawing(char) returns usual {
      rise = Point { x: 0, y: -max(0, pen - 13) }
      chosen?.segments
        == usual.map(parts => parts.body + parts.accent_above.map(segment => segment.placed(rise)))
    }
  }
}

// A character's strokes, whatever the pen. A cedilla that hangs below is part of the body.
data Drawing { body: List<Segment>, accent_above: List<Segment> = [] }

fn drawing(char: Char) -> Drawing? {
  strokes.of_letter(char).map(path => Drawing { body: parse_path(path) }) else accented(char)
}

// Builds a letter such as é from its base and one mark.
fn accented(char: Char) -> Drawing? {
  [base, mark] = unicode.nfd("{char}").char_list() else return none
  if base is not 'a'..='z' | 'A'..='Z' { return none }
  above = if char == 'ģ' { strokes.turned_comma } else { strokes.of_mark_above(mark) }
  if above is some(path) {
    body = parse_path(strokes.of_dotless(base) else try strokes.of_letter(base))
    letter = extent(body)
    Drawing { body, accent_above: centered_on(letter, path, y: letter.top - accent_gap) }
  } else {
    body = parse_path(try strokes.of_letter(base))
    Drawing { body: body + centered_on(extent(body), try strokes.of_mark_below(mark), y: 0) }
  }
}

// An accent's strokes, with their origin at this y, and midway between the letter's sides.
fn centered_on(letter: Rect, accent: Str, y: Int) -> List<Segment> {
  origin = Point { x: (letter.left + letter.right) / 2, y }
  parse_path(accent).map(segment => segment.placed(origin))
}

// A curve never leaves the triangle of its three points, so this holds every stroke.
fn extent(segments: [Segment]) -> Rect {
  Rect.around(segments.flat_map(segment => segment.points())) else panic("a glyph has no strokes")
}

pub fn Segment.points(self) -> List<Point> {
  match self {
    :move(end) | :line(end) => [end]
    :curve(control, end) => [control, end]
  }
}

fn Segment.placed(self, at: Point) -> Segment {
  match self {
    :move(end) => :move(end.placed(at))
    :line(end) => :line(end.placed(at))
    :curve(control, end) => :curve(control.placed(at), end.placed(at))
  }
}

fn parse_path(path: Str) -> List<Segment> {
  words = path.words().list()
  var segments = List<Segment>(), at = 0
  while at < words.size {
    segment: Segment = match words[at..] {
      ["M", x, y, ..] => :move(parse_point(x, y))
      ["L", x, y, ..] => :line(parse_point(x, y))
      ["Q", cx, cy, x, y, ..] => :curve(parse_point(cx, cy), parse_point(x, y))
      else => panic("a glyph has an unknown command")
    }

    at += 1 + 2 * segment.points().size
    segments.push(segment)
  }

  segments
}

// The table's y grows upward, and a picture's grows downward.
fn parse_point(x: Str, height: Str) -> Point {
  Point { x: parse_number(x), y: -parse_number(height) }
}

fn parse_number(word: Str) -> Int { word.to_int() else panic("a glyph has a bad number") }
