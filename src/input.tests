const usual = Style { is_in_capitals: false, width: none, counting: :exact, pen: font.default_pen }

test "the first phrase that can't be drawn is the one that's refused" {
  style = Style { ..usual, is_in_capitals: each(false, true) }
  not_utf8 = system.decode_file_name([0xff])
  expect to_phrases(["a", "猫", not_utf8], style) fails :no_glyph(2, '猫')
  expect to_phrases(["a", not_utf8, "猫"], style) fails :not_utf8(2)
  expect to_phrases(["猫{not_utf8}"], style) fails :not_utf8(1)
}
