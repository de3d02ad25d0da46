import ./samples { alphabet }

// Each string has all the letters with one accent.
const accented_letters: List<Text> = [
  "ÀÈÌÒÙàèìòùǸǹẀẁỲỳ",
  "ÁÉÍÓÚÝáéíóúýĆćĹĺŃńŔŕŚśŹźǴǵḰḱḾḿṔṕẂẃ",
  "ÂÊÎÔÛâêîôûĈĉĜĝĤĥĴĵŜŝŴŵŶŷẐẑ",
  "ÃÑÕãñõĨĩŨũṼṽẼẽỸỹ",
  "ĀāĒēĪīŌōŪūȲȳḠḡ",
  "ÄËÏÖÜäëïöüÿŸḦḧẄẅẌẍẗ",
  "ÅåŮůẘẙ",
  "ČčĎďĚěĽľŇňŘřŠšŤťŽžǍǎǏǐǑǒǓǔǦǧǨǩǰȞȟ",
  "ÇçĢĶķĻļŅņŖŗŞşŢţȨȩḐḑḨḩ",
  "ģ",
]

fn drawn(char: Char, pen: Pen = default_pen) -> Glyph {
  glyph(char, pen) else panic("the font lacks {char}")
}

test "the font has just these characters, and no two of them are alike" {
  var listed = ("‘’“”–—…" + accented_letters.join("")).char_list()
  for code in 33..=126 { listed.push(Char(u8(code))) }
  chars = alphabet()
  expect chars == listed.sorted()

  glyphs = chars.map(char => drawn(char))
  for at, Glyph { segments, .. } in glyphs {
    expect glyphs[..at].all(other => other.segments != segments)
    expect segments[0] is :move(_)
  }
}

test "with every pen, the ink is inside the box, and only an accent above a letter can move" {
  with_accent_above = accented_letters.filter(letters => not letters.starts_with("Ç")).join("")
  for char in alphabet() {
    for pen in 3..=18 {
      Glyph { segments, box } = drawn(char, pen)
      if pen <= 13 or not with_accent_above.contains("{char}") {
        expect segments == drawn(char).segments
      }

      for point in segments.flat_map(segment => segment.points()) {
        room = [point.x - box.left, box.right - point.x, point.y - box.top, box.bottom - point.y]
        expect room.all(distance => 2 * distance > pen)
      }
    }
  }
}

// Returns the strokes of an accented letter's body, and those of its accent.
fn body_and_accent(char: Char, pen: Pen = default_pen) -> (List<Segment>, List<Segment>) {
  base = unicode.nfd("{char}").char_list()[0]
  var body = drawn(base).segments

  // The dot of an i or a j is its last stroke, and an accent replaces it.
  if base is 'i' | 'j' { body.truncate(body.size - 2) }
  segments = drawn(char, pen).segments
  expect segments.first_items(body.size) == body
  (body, segments[body.size..])
}

// Each point, measured from the first.
fn shape(segments: [Segment]) -> List<(Int, Int)> {
  points = segments.flat_map(segment => segment.points())
  points.map(point => (point.x - points[0].x, point.y - points[0].y))
}

test "an accented letter is its plain letter, with its own accent standing clear of it" {
  for letters in accented_letters {
    (_, usual_accent) = body_and_accent(letters.char_list()[0])
    for char in letters.chars {
      (body, accent) = body_and_accent(char)
      expect shape(accent) == shape(usual_accent)

      (letter, mark) = (extent(body), extent(accent))
      expect mark.left < letter.right + default_pen and letter.left - default_pen < mark.right
      is_above = mark.bottom + default_pen < letter.top
      hangs_below = mark.top >= 0 and mark.bottom > letter.bottom + default_pen
      expect if letters.starts_with("Ç") { hangs_below } else { is_above }
    }
  }
}

// The height of the paper between the ink of a letter and that of the accent above it.
fn paper_under_accent(char: Char, pen: Pen) -> Int {
  (body, accent) = body_and_accent(char, pen)
  extent(body).top - extent(accent).bottom - pen
}

test "with a bolder pen than 13, an accent above a letter is as clear of it, and keeps its shape" {
  for char in accented_letters.filter(letters => not letters.starts_with("Ç")).join("").chars {
    (_, usual) = body_and_accent(char)
    for pen in 14..=18 {
      expect (char, pen, paper_under_accent(char, pen)) == (char, pen, paper_under_accent(char, 13))
      (_, accent) = body_and_accent(char, pen)
      expect shape(accent) == shape(usual) and extent(accent).left == extent(usual).left
    }
  }
}

expect drawn('L').box == Rect { left: -7, top: -77, right: 45, bottom: 7 }
expect drawn('L', 13).box == drawn('L', 3).box
expect drawn('L', 18).box == Rect { left: -10, top: -80, right: 48, bottom: 10 }
expect glyph('猫') is none
expect glyph('\t') is none
expect glyph('ệ') is none  // It has two marks, and leaving one out would misspell it.
