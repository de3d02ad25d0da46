// Writes the picture.
import markup
import ./font
import ./geometry { Point, Rect }
import ./layout { Phrase }

const padding = 40
const leading = 130

pub fn render(phrase: Phrase) -> Text {
  var corners = [Point { x: 0, y: 0 }].map(point => point), letters = List<Html>()
  for letter in phrase.letters {
    y = letter.line * leading
    corners.push(Point { x: letter.x + letter.box.left, y: y + letter.box.top })
    corners.push(Point { x: letter.x + letter.box.right, y: y + letter.box.bottom })
    letters.push("<path d='{path_data(letter.char)}' transform='translate({letter.x} {y})'/>\n")
  }

  view = (Rect.around(corners) else panic("the origin is always in view")).grown(padding)
  picture: Html = """
    <svg xmlns="http://www.w3.org/2000/svg" viewBox="{view.left} {view.top} {view.width()} {view.height()}">
    <title>{phrase.text}</title>
    <rect x="{view.left}" y="{view.top}" width="{view.width()}" height="{view.height()}" fill="#fbf6ea"/>
    <g fill="none" stroke="#22303c" stroke-width="{font.pen_width}" stroke-linecap="round" stroke-linejoin="round">
    {letters}</g>
    </svg>

    """
  picture.xml()
}

fn path_data(char: Char) -> Text {
  glyph = font.glyph(char) else panic("a letter that was typeset has no glyph")
  glyph.segments
    .map(segment => match segment {
      :move(end) => "M{end.x} {end.y}"
      :line(end) => "L{end.x} {end.y}"
      :curve(control, end) => "Q{control.x} {control.y} {end.x} {end.y}"
    })
    .join("")
}
