// These tests play the SVG's text back as a viewer would, and look at what's on the screen.
import ./counting { Counting }
import ./geometry { Point }
import ./layout
import ./samples { PuzzleChars, text_of }

// One attribute's values, each of which is a list of numbers, and the times that they're reached.
data Channel { times: List<F64>, values: List<List<F64>> }

// A shape, and the time from which it's shown. `ink` is the left, top, right and bottom of the
// strokes, with the pen's width.
data Look { since: F64, char: Char, ink: [F64; 4] }

data Sprite { looks: List<Look>, place: Channel, opacity: Channel }

data Viewer { view: List<F64>, seconds: F64, sprites: List<Sprite> }

data Seen { char: Char, baseline: F64, ink: [F64; 4], opacity: F64 }

fn between(text: Str, opening: Str, closing: Str) -> Text? {
  (try text.cut_text(opening).1).cut_text(closing).0
}

fn attribute(text: Str, name: Str) -> Text {
  between(text, " {name}=\"", "\"") else panic("there's no {name}")
}

fn numbers(text: Str) -> List<F64> {
  separators = ascii_set(" ;MLQs()translate")
  text.split_in(separators)
    .filter(word => not word.is_empty())
    .map(word => word.to_float() else panic("bad number"))
}

fn read_channel(element: Str, name: Str) -> Channel {
  still = numbers(attribute(element, name))
  animation = between(element, "attributeName=\"{name}\"", "/>")
    else return Channel { times: [0.0, 1.0], values: [still, still] }
  times = numbers(attribute(animation, "keyTimes"))
  values = attribute(animation, "values").split(';').map(value => numbers(value))
  expect attribute(animation, "repeatCount") == "indefinite"
  expect times.size == values.size and times.first() == 0.0 and times.last() == 1.0
  for i in 1..times.size { expect times[i - 1] < times[i] }
  expect values[0] == still
  Channel { times, values }
}

fn Channel.at(self, time: F64) -> List<F64> {
  next = max(@times.partition_point(each_time => each_time < time), 1)
  part = (time - @times[next - 1]) / (@times[next] - @times[next - 1])
  (from, to) = (@values[next - 1], @values[next])
  List.filled_by(from.size, i => from[i] + (to[i] - from[i]) * part)
}

// Each of the element's paths, and the time at which it replaces the one before.
fn read_paths(element: Str) -> List<(F64, Text)> {
  still = attribute(element, "d")
  animation = between(element, `attributeName="d"`, "/>") else return [(0.0, still)]
  times = numbers(attribute(animation, "keyTimes"))
  paths = attribute(animation, "values").split(';').map(path => "{path}")
  expect attribute(animation, "calcMode") == "discrete"
  expect attribute(animation, "repeatCount") == "indefinite"
  expect times.size == paths.size and times[0] == 0.0 and paths[0] == still
  for i in 1..times.size { expect times[i - 1] < times[i] }
  List.filled_by(times.size, i => (times[i], paths[i]))
}

fn ink_of(path: Str, radius: F64) -> [F64; 4] {
  var ink = [1e9, 1e9, -1e9, -1e9]
  for point in numbers(path).chunks(2) {
    ink = [
      min(ink[0], point[0] - radius),
      min(ink[1], point[1] - radius),
      max(ink[2], point[0] + radius),
      max(ink[3], point[1] + radius),
    ]
  }

  ink
}

fn Sprite.look(self, time: F64) -> Look {
  @looks.last_where(look => look.since <= time) else panic("there's no shape yet")
}

fn Viewer.new(picture: Str, alphabet: Str) -> Viewer {
  pen = Pen.of(attribute(picture, "stroke-width").to_int() else 0) else panic("bad pen")
  shapes = Map.of(
    alphabet.char_list().filter(char => not char.is_space()),
    char => (path_data(char, pen), char),
  )
  radius = F64(pen) / 2.0
  var sprites = List<Sprite>()
  for element in picture.split_text("<path").list()[1..] {
    sprites.push(Sprite {
      looks: read_paths(element).map(((since, path)) => Look {
        since,
        char: shapes.get(path) else panic("a shape isn't one of the letters"),
        ink: ink_of(path, radius),
      }),
      place: read_channel(element, "transform"),
      opacity: read_channel(element, "opacity"),
    })
  }

  durations =
    Set.of(picture.split_text(" dur=\"").list()[1..].map(rest => "{rest.cut('"').0}")).keys()
  expect durations.size <= 1
  seconds = durations.first().map(text => numbers(text)[0]) else 0.0
  Viewer { view: numbers(attribute(picture, "viewBox")), seconds, sprites }
}

// What's on the screen, in reading order.
fn Viewer.frame(self, time: F64) -> List<Seen> {
  @sprites
    .map(sprite => {
      (at, look) = (sprite.place.at(time), sprite.look(time))
      ink = [look.ink[0] + at[0], look.ink[1] + at[1], look.ink[2] + at[0], look.ink[3] + at[1]]
      Seen { char: look.char, baseline: at[1], ink, opacity: sprite.opacity.at(time)[0] }
    })
    .filter(seen => seen.opacity > 0.0)
    .sorted_by(seen => (seen.baseline, seen.ink[0]))
}

// Every time at which anything has a key.
fn Viewer.key_times(self) -> List<F64> {
  var times = @sprites
    .flat_map(
      sprite => sprite.place.times + sprite.opacity.times + sprite.looks.map(look => look.since)
    )
    .sorted_by(time => time)
  times.dedup()
  times
}

// Reads a resting phrase, with one space for each wide gap or new line.
fn spelling(frame: [Seen]) -> Text {
  var text = ""
  for at, seen in frame {
    expect seen.opacity == 1.0
    if at > 0
        and (seen.baseline != frame[at - 1].baseline or seen.ink[0] - frame[at - 1].ink[2] > 30.0) {
      text.push(' ')
    }

    text.push_char(seen.char)
  }

  text
}

fn Viewer.expect_clear(self, time: F64) {
  frame = @frame(time)
  for at, seen in frame {
    [left, top, right, bottom] = seen.ink
    expect @view[0] < left and right < @view[0] + @view[2]
    expect @view[1] < top and bottom < @view[1] + @view[3]
    expect frame[..at].all(
      other => right < other.ink[0]
        or other.ink[2] < left
        or bottom < other.ink[1]
        or other.ink[3] < top
    )
  }
}

fn watch(texts: [Text], counting: Counting = :exact, pen: Pen = font.default_pen) -> Viewer {
  picture = render(film.shoot(texts.map(text => layout.typeset(text, 20, counting, pen)), 60s))

  // The thickness is given once, for all the letters, and nothing scales it.
  expect picture.count("stroke-width") == 1 and attribute(picture, "stroke-width") == "{pen}"
  expect not picture.contains("scale")

  viewer = Viewer(picture, texts.join(""))
  times = viewer.key_times()
  var rests = List<Text>()
  for i in 1..times.size {
    gap = times[i] - times[i - 1]
    for part in [0.0, 0.5] { viewer.expect_clear(times[i - 1] + gap * part) }

    // A letter may take a new shape at the key itself.
    end = times[i] - 1e-9
    viewer.expect_clear(end)

    // A long gap is one rest, or several if a phrase is repeated.
    for _ in 0..((gap * viewer.seconds / 60.0).round().to_int() else panic("bad time")) {
      expect viewer.frame(times[i - 1]) == viewer.frame(end)
      rests.push(spelling(viewer.frame(end)))
    }
  }

  expected = texts.map(text => text.words().list().join(" "))
  if viewer.seconds > 0.0 {
    expect rests == expected
  } else {
    expect expected.all(text => text == spelling(viewer.frame(0.0)))
  }

  expect viewer.frame(1.0) == viewer.frame(0.0)
  viewer
}

test "any list rests on each phrase in turn, and loops, with no overlap in any frame" (
  a: samples.SampleChars,
  b: samples.SampleChars,
  c: samples.SampleChars,
) {
  _ = watch([text_of(a), text_of(b), text_of(c)])
}

test "true anagrams are drawn with one set of letters, which never fade" {
  texts: List<Text> = each(
    ["LEMON", "MELON"],
    ["ELEVEN PLUS TWO", "TWELVE PLUS ONE"],
    ["THE MORSE CODE", "HERE COME DOTS"],
    ["TOM MARVOLO RIDDLE", "I AM LORD\nVOLDEMORT", "IMMORTAL\nODD\nLOVER"],
  )
  sprites = watch(texts).sprites
  expect sprites.size == texts[0].replace(" ", "").size
  expect sprites.all(sprite => sprite.opacity.values.all(value => value[0] == 1.0))
}

test "a puzzler's phrases rest as they were spelled, and no shape overlaps another" (
  a: PuzzleChars,
  b: PuzzleChars,
  c: PuzzleChars,
) {
  _ = watch([text_of(a), text_of(b), text_of(c)], :puzzle)
}

test "a puzzler's anagrams are drawn with one set of letters, which never fade" {
  texts: List<Text> = each(
    ["Clint Eastwood", "Old West action"],
    ["Listen", "Silent", "TINSEL", "tinsel"],
    ["Tom Marvolo Riddle", "I am Lord\nVoldemort"],
    ["Été", "étÉ"],
  )
  sprites = watch(texts, :puzzle).sprites
  expect sprites.size == texts[0].replace(" ", "").char_count()
  expect sprites.all(sprite => sprite.opacity.values.all(value => value[0] == 1.0))
}

test "Listen becomes Silent! and returns, and only the ! fades, in place" {
  sprites = watch(["Listen", "Silent!"], :puzzle).sprites
  expect sprites.map(sprite => sprite.looks.map(look => "{look.char}").join(""))
    == ["LlLL", "i", "sSss", "t", "e", "n", "!"]
  for sprite in sprites[..6] { expect sprite.opacity.values.all(value => value[0] == 1.0) }
  mark = sprites[6]
  expect mark.opacity.values[0] == [0.0] and mark.place.values.all(at => at == mark.place.values[0])
}

test "with any pen, the phrases rest as spelled, and no ink overlaps or leaves the picture" (
  a: PuzzleChars,
  b: PuzzleChars,
  counting: Counting,
  pen: Pen,
) {
  _ = watch([text_of(a), text_of(b)], counting, pen)
}

// If the boxes stayed as they are for the default pen, the boldest would overlap here.
test "letters that pass closely stay apart with every pen" {
  _ = watch(["THE MORSE CODE", "HERE COME DOTS"], pen: each(3..=18))
}

test "raised accents stay clear of the line above, and of letters that pass over them" {
  _ = watch(["gjy Çp\nÅÎÑ ģī", "ÑÎÅ īģ\npÇ yjg"], pen: each(13..=18))
}

test "a line that's already right stays, and the one that would have to slide drops out" {
  sprites = watch(["ALONE\nA LONE", "ALONE"]).sprites
  expect sprites.size == 15
  for sprite in sprites[..5] {
    expect sprite.opacity.values.all(value => value[0] == 1.0)
    expect sprite.place.values.all(at => at[0] == sprite.place.values[0][0])
  }

  for sprite in sprites[5..10] { expect sprite.opacity.values.last() == [0.0] }
  for sprite in sprites[10..] { expect sprite.opacity.values.first() == [0.0] }
}

test "long phrases on several lines" {
  _ = watch([
    "That's one small step for a man, one giant leap for mankind. Neil Armstrong",
    "A thin man ran; makes a large stride, left planet, pins flag on moon! On to Mars!",
  ])
}

test "a crowd of letters trades lines, and stays in the picture" {
  (a, b) = ("ā  Wg     ".repeat(6), "Å  i,     ".repeat(6))
  _ = watch([a + b, b + a], pen: each(9, 18))
}

test "a lone phrase is a still picture" { expect watch(["Just <this> & that"]).seconds == 0.0 }

test "a letter takes a new shape in one step, at the time of its key" {
  keys = [(0s, 'L'), (1s, 'L'), (2s, 'l'), (3s, 'l'), (4s, 'L'), (5s, 'L')].map(((time, char)) => {
    shape = layout.typeset("{char}", 20).letters[0].shape()
    Key { time, pose: scene.Pose { shape, at: Point { x: 0, y: 0 }, opacity: 100 } }
  })

  (capital, small) = (path_data('L', 9), path_data('l', 9))
  expect letter(keys, 5s, 9) == """
    <path d="{capital}" transform="translate(0 0)" opacity="1">
    <animate attributeName="d" calcMode="discrete" dur="5s" repeatCount="indefinite" keyTimes="0;0.4;0.8;1" values="{capital};{small};{capital};{capital}"/>
    </path>

    """
}

test "the title is escaped" {
  picture = render(film.shoot([layout.typeset("a<b", 20), layout.typeset("&", 20)], 1s))
  expect picture.contains("<title>a&lt;b → &amp;</title>")
}

expect hex(tinted(none)) == "#22303c"
expect hex(tinted(Tint { errand: :over, percent: 100 })) == "#de4e30"

// The proofs end at the film, so this is what carries them to the SVG.
test "at every frame, each letter is where the film has it, and as solid" (
  a: samples.SampleChars,
  b: samples.SampleChars,
) {
  expect_the_film(
    [text_of(a), text_of(b), text_of(a.reversed())],
    :exact,
    each(100ms, 100_500us, 60s),
  )
}

test "at every frame, each letter has the case that the film gives it" (
  a: PuzzleChars,
  b: PuzzleChars,
) {
  expect_the_film([text_of(a), text_of(b)], :puzzle, each(100ms, 60s))
}

fn expect_the_film(texts: [Text], counting: Counting, hold: Duration) {
  shot = film.shoot(texts.map(text => layout.typeset(text, 20, counting)), hold)
  viewer = Viewer(render(shot), texts.join(""))
  expect viewer.sprites.size == shot.lives.size
  expect viewer.seconds == 0.0 or (viewer.seconds - shot.length().float_seconds()).abs() < 1e-6

  // All the letters share one rounded time for each frame, so none of them gets ahead of another.
  times = shot.times.map(time => rounded_time(time, shot.length()))
  expect viewer.key_times().all(time => times.has(time))
  for id, life in shot.lives {
    sprite = viewer.sprites[id]
    for frame, time in times {
      pose = life.poses[(frame - life.first_frame).clamp(0, life.poses.size - 1)]
      expect sprite.look(time).char == pose.shape.char
      expect sprite.place.at(time) == [F64(pose.at.x), F64(pose.at.y)]
      expect (100.0 * sprite.opacity.at(time)[0] - F64(pose.opacity)).abs() < 1e-6
    }
  }
}

// To a digit more than it takes to tell each millisecond from the next.
fn rounded_time(time: Duration, length: Duration) -> F64 {
  numbers((F64(time.ms()) / F64(length.ms())).to_fixed("{length.ms()}".size + 1))[0]
}

test "a letter takes on its color in the picture, and gives it up again" {
  picture = render(film.shoot([layout.typeset("LEMON", 20), layout.typeset("MELON", 20)], 1s))
  colors =
    picture.split_text(`attributeName="stroke"`).list()[1..].map(rest => attribute(rest, "values"))
  [over, under] = colors else panic("two should hop")
  expect over.contains("#de4e30") and not over.contains("#1084a8")
  expect under.contains("#1084a8") and not under.contains("#de4e30")
  expect colors.all(values => values.starts_with("#22303c;") and values.ends_with(";#22303c"))
}

// The Viewer only reads the numbers. It takes all the rest for granted, though a browser that was
// given another namespace, pen or kind of transform would show something else, or nothing.
test "the markup around the numbers is exactly what the Viewer supposes" {
  var picture = render(film.shoot([layout.typeset("To", 20), layout.typeset("T", 20)], 1s))
  for name in ["d", "keyTimes", "values"] {
    pieces = picture.split_text(" {name}=\"").list()
    picture =
      "{pieces[0]}" + pieces[1..].map(rest => " {name}=\"…{rest[rest.find_or_end('"')..]}").join("")
  }

  expect picture == """
    <svg xmlns="http://www.w3.org/2000/svg" viewBox="-103 -203 206 406" role="img">
    <title>To → T</title>
    <rect x="-103" y="-203" width="206" height="406" fill="#fbf6ea"/>
    <g fill="none" stroke="#22303c" stroke-width="9" stroke-linecap="round" stroke-linejoin="round">
    <path d="…" transform="translate(-55 0)" opacity="1">
    <animateTransform attributeName="transform" type="translate" dur="3.25s" repeatCount="indefinite" keyTimes="…" values="…"/>
    </path>
    <path d="…" transform="translate(16 0)" opacity="1">
    <animateTransform attributeName="transform" type="translate" dur="3.25s" repeatCount="indefinite" keyTimes="…" values="…"/>
    <animate attributeName="opacity" dur="3.25s" repeatCount="indefinite" keyTimes="…" values="…"/>
    <animate attributeName="stroke" dur="3.25s" repeatCount="indefinite" keyTimes="…" values="…"/>
    </path>
    <path d="…" transform="translate(16 -108)" opacity="0">
    <animateTransform attributeName="transform" type="translate" dur="3.25s" repeatCount="indefinite" keyTimes="…" values="…"/>
    <animate attributeName="opacity" dur="3.25s" repeatCount="indefinite" keyTimes="…" values="…"/>
    <animate attributeName="stroke" dur="3.25s" repeatCount="indefinite" keyTimes="…" values="…"/>
    </path>
    </g>
    </svg>

    """
}
