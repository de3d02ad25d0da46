// Writes a film as an SVG that animates itself, with no script.
import markup
import ./film { Film, Key }
import ./font { Pen }
import ./scene { Errand, Tint }

const padding = 40

type Color = [Int; 3]

const paper: Color = [251, 246, 234]
const ink: Color = [34, 48, 60]

table color_of(errand: Errand) -> Color {
  :over     => [222, 78, 48]
  :under    => [16, 132, 168]
  :leaving  => [150, 140, 128]
  :arriving => [52, 152, 76]
}

// A viewer that doesn't animate shows the first phrase.
pub fn render(shot: Film) -> Text {
  view = shot.extent().grown(padding)
  letters = shot.lives.map(life => letter(shot.keys(life), shot.length(), shot.pen)).join("")

  // The title is the only part that holds the user's text, and so the only one that needs escaping.
  title: Html = "<title>{shot.title}</title>"
  """
    <svg xmlns="http://www.w3.org/2000/svg" viewBox="{view.left} {view.top} {view.width()} {view.height()}" role="img">
    {title.xml()}
    <rect x="{view.left}" y="{view.top}" width="{view.width()}" height="{view.height()}" fill="{hex(paper)}"/>
    <g fill="none" stroke="{hex(ink)}" stroke-width="{shot.pen}" stroke-linecap="round" stroke-linejoin="round">
    {letters}</g>
    </svg>

    """
}

fn letter(keys: [Key], length: Duration, pen: Pen) -> Text {
  shapes = Timeline(turning_points(keys), length, key => path_data(key.pose.shape.char, pen))
  places = Timeline(keys, length, key => "{key.pose.at.x} {key.pose.at.y}")
  opacities = Timeline(keys, length, key => fraction(key.pose.opacity, 100, 2))
  colors = Timeline(keys, length, key => hex(tinted(key.pose.tint)))
  animations = places.element(`animateTransform attributeName="transform" type="translate"`, length)
    + opacities.element(`animate attributeName="opacity"`, length)
    + colors.element(`animate attributeName="stroke"`, length)
    + shapes.element(`animate attributeName="d" calcMode="discrete"`, length)
  """
    <path d="{shapes.values[0]}" transform="translate({places.values[0]})" opacity="{opacities.values[0]}">
    {animations}</path>

    """
}

// The first key, each one that has a new shape, and the last. One path takes all the shapes in
// turn, so a viewer can't show two at once, or none.
fn turning_points(keys: [Key]) -> List<Key> {
  var turns = copy keys[..keys.size - 1]
  turns.dedup_by(key => key.pose.shape.char)
  turns + [keys[keys.size - 1]]
}

fn tinted(tint: Tint?) -> Color {
  some(Tint { errand, percent }) = tint else return ink
  accent = color_of(errand)
  var color = ink
  for i in 0..3 {
    color[i] = (ink[i] * (100 - percent) + accent[i] * percent) / 100
  }

  color
}

fn hex(color: Color) -> Text { "#{color[0].hex(2)}{color[1].hex(2)}{color[2].hex(2)}" }

// The values that one attribute goes through, and when, as fractions of the film's length.
data Timeline { times: List<Text>, values: List<Text> }

// It only leaves out the keys in the middle of a rest. So all the letters that are moving have keys
// at the same times, and rounding those times can't put one letter ahead of another.
fn Timeline.new(keys: [Key], length: Duration, value_of: fn(Key) -> Text) -> Timeline {
  all_values = keys.map(key => value_of(key))
  places = "{length.ms()}".size + 1
  var times = List<Text>(), values = List<Text>()
  for at, value in all_values {
    if 0 < at < keys.size - 1 and all_values[at - 1] == value and all_values[at + 1] == value {
      continue
    }

    times.push(fraction(keys[at].time.ms(), length.ms(), places))
    values.push(value)
  }

  Timeline { times, values }
}

// An attribute that never changes needs no element.
fn Timeline.element(self, opening: Str, length: Duration) -> Text {
  if @values.all(value => value == @values[0]) { return "" }
  """
    <{opening} dur="{fraction(length.micros(), 1_000_000, 6)}s" repeatCount="indefinite" keyTimes="{@times.join(";")}" values="{@values.join(";")}"/>

    """
}

fn fraction(part: Int, whole: Int, places: Int) -> Text {
  (F64(part) / F64(whole)).to_fixed(places).without_trailing_zeros()
}

fn path_data(char: Char, pen: Pen) -> Text {
  glyph = font.glyph(char, pen) else panic("a letter that was typeset has no glyph")
  glyph.segments
    .map(segment => match segment {
      :move(end) => "M{end.x} {end.y}"
      :line(end) => "L{end.x} {end.y}"
      :curve(control, end) => "Q{control.x} {control.y} {end.x} {end.y}"
    })
    .join("")
}
