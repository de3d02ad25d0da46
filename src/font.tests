import ./samples { alphabet }

// Each string has all the letters with one accent.
const accented_letters: List<Text> = [
  "ÀÈÌÒÙàèìòùǸǹẀẁỲỳ",
  "ÁÉÍÓÚÝáéíóúýĆćĹĺŃńŔŕŚśŹźǴǵḰḱḾḿṔṕẂẃ",
  "ÂÊÎÔÛâêîôûĈĉĜĝĤĥĴĵŜŝŴŵŶŷẐẑ",
  "ÃÑÕãñõĨĩŨũṼṽẼẽỸỹ",
  "ĀāĒēĪīŌōŪūȲȳḠḡ",
  "ÄËÏÖÜäëïöüÿŸḦḧẄẅẌẍẗ",
  "ÅåŮůẘẙ",
  "ČčĎďĚěĽľŇňŘřŠšŤťŽžǍǎǏǐǑǒǓǔǦǧǨǩǰȞȟ",
  "ÇçĢĶķĻļŅņŖŗŞşŢţȨȩḐḑḨḩ",
  "ģ",
]

fn drawn(char: Char) -> Glyph { glyph(char) else panic("the font lacks {char}") }

test "the font has just these characters, no two of them alike, with their ink inside their boxes" {
  var listed = ("‘’“”–—…" + accented_letters.join("")).char_list()
  for code in 33..=126 { listed.push(Char(u8(code))) }
  chars = alphabet()
  expect chars == listed.sorted()

  glyphs = chars.map(char => drawn(char))
  for at, Glyph { segments, box } in glyphs {
    expect glyphs[..at].all(other => other.segments != segments)
    expect segments[0] is :move(_)
    for point in segments.flat_map(segment => segment.points()) {
      room = [point.x - box.left, box.right - point.x, point.y - box.top, box.bottom - point.y]
      expect room.all(distance => 2 * distance > pen_width)
    }
  }
}

// Returns the strokes of an accented letter's body, and those of its accent.
fn body_and_accent(char: Char) -> (List<Segment>, List<Segment>) {
  base = unicode.nfd("{char}").char_list()[0]
  var body = drawn(base).segments

  // The dot of an i or a j is its last stroke, and an accent replaces it.
  if base is 'i' | 'j' { body.truncate(body.size - 2) }
  segments = drawn(char).segments
  expect segments.first_items(body.size) == body
  (body, segments[body.size..])
}

// Each point, measured from the first.
fn shape(segments: [Segment]) -> List<(Int, Int)> {
  points = segments.flat_map(segment => segment.points())
  points.map(point => (point.x - points[0].x, point.y - points[0].y))
}

test "an accented letter is its plain letter, with its own accent standing clear of it" {
  for letters in accented_letters {
    (_, usual_accent) = body_and_accent(letters.char_list()[0])
    for char in letters.chars {
      (body, accent) = body_and_accent(char)
      expect shape(accent) == shape(usual_accent)

      (letter, mark) = (extent(body), extent(accent))
      expect mark.left < letter.right + pen_width and letter.left - pen_width < mark.right
      is_above = mark.bottom + pen_width < letter.top
      hangs_below = mark.top >= 0 and mark.bottom > letter.bottom + pen_width
      expect if letters.starts_with("Ç") { hangs_below } else { is_above }
    }
  }
}

expect drawn('L').box == Rect { left: -7, top: -77, right: 45, bottom: 7 }
expect glyph('猫') is none
expect glyph('\t') is none
expect glyph('ệ') is none  // It has two marks, and leaving one out would misspell it.
