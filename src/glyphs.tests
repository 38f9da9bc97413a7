test "each way to spell a glyph" {
  expect parse("ä") == "ä"
  expect parse("U+00e4") == "ä"
  expect parse("space") == " "
  expect parse("_") == "_"
  expect parse("U") == "U"
  expect parse("f_f_i") == "ffi"
  expect parse("U+005F_U+005F") == "__"
}

test "what isn't a glyph" {
  expect parse(each("", "fi", "f_", "__", "U+", "U+D800", "U+110000", "U+FFFFFFFFF")) is none
}

test "an invisible character is spelled by its number" {
  expect spell_all([" ", "\u{a0}", "\u{308}", "\u{1b}", "ß", "fi"])
    == "space U+00A0 U+0308 U+001B ß f_i"
}

test "a spelling reads back" (first: Char, rest: Text) {
  glyph = "{first}{rest}"
  expect parse(spell(glyph)) == glyph
}
