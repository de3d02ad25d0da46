fn alphabet() -> List<Char> {
  var chars = "‘’“”–—…àáâãāäåčçíïÉÑÅÇ".char_list()
  for code in 33..=126 { chars.push(Char(u8(code))) }
  chars
}

fn drawn(char: Char) -> Glyph { glyph(char) else panic("the font lacks {char}") }

test "no two characters look the same" {
  glyphs = alphabet().map(char => drawn(char))
  for i in 0..glyphs.size {
    for j in 0..i { expect glyphs[i].segments != glyphs[j].segments }
  }
}

test "all of a letter's ink is inside its box" {
  for char in alphabet() {
    Glyph { segments, box } = drawn(char)
    expect segments[0] is :move(_)
    for point in segments.flat_map(segment => segment.points()) {
      room = [point.x - box.left, box.right - point.x, point.y - box.top, box.bottom - point.y]
      expect room.all(distance => 2 * distance > pen_width)
    }
  }
}

expect drawn('L').box == Rect { left: -7, top: -77, right: 45, bottom: 7 }
expect glyph('猫') is none
expect glyph('\t') is none
expect glyph('ệ') is none  // It has two marks, and leaving one out would misspell it.
