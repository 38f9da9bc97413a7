import ./sketches { font_of }

test "the longest ligature is taken, from the left" {
  font = font_of("f 1; i 1; ä 1", "f_i 1; f_f 1; f_f_i 1; i_ä 1")
  setter = Setter.new(font, font)
  expect setter.shape("ffiä") == ["ffi", "ä"]
  expect setter.shape("fffiä") == ["ff", "fi", "ä"]
  expect setter.shape("äiäf") == ["ä", "iä", "f"]
}

test "a word is its widths and spacing, and a gap is spaced on both sides" {
  font = font_of(
    "space 250; A 600; f 300; i 200",
    "f_i 480",
    "A f_i -7; A f -99; f i -99; f_i space -20; space A -3",
  )

  expect Setter.new(font, font).measure(["Afi", "A"])
    == [Word { gap: 0, width: 1073 }, Word { gap: 227, width: 600 }]
}

test "a character that either font lacks measures the same in both" {
  without = font_of("a 400")
  with_it = font_of("a 400; ß 610", "a_ß 1", "a ß -50; ß a -50")
  expect Setter.new(without, with_it).measure(["aßa", "?"])
    == [Word { gap: 0, width: 1410 }, Word { gap: 500, width: 500 }]
  expect Setter.new(with_it, without).measure(["aßa", "?"])
    == [Word { gap: 0, width: 1410 }, Word { gap: 500, width: 500 }]
}
