import ./sketches { font_of }

fn causes_of(was: Font, now: Font, text: Str) -> List<Cause> {
  explain(Setter.new(was, now), Setter.new(now, was), text.words().map(word => "{word}"))
}

const letters = "space 250; a 500; f 300; i 200; l 210"

test "each width and pair is counted as often as it's used, and unused ones aren't blamed" {
  was = font_of(letters, kerning: "a space -10")
  now = font_of("space 250; a 503; f 300; i 200; l 999", kerning: "a space -30; l a 5")
  expect causes_of(was, now, "a fa a") == [
    Cause { changes: [:width("a", 500, 503)], times: 3, units: 9 },
    Cause { changes: [:spacing("a", " ", -10, -30)], times: 2, units: -40 },
  ]
}

test "a ligature answers for the letters that it replaces, and the spacing around them" {
  apart = font_of(letters, kerning: "a f -1; f i -2; i a -4")
  joined = font_of(letters, "f_i 480", "a f -1; f i -2; i a -4; f_i a -10")
  expect causes_of(apart, joined, "afia")
    == [Cause { changes: [:added("fi")], times: 1, units: -23 }]
  expect causes_of(joined, apart, "afia")
    == [Cause { changes: [:removed("fi")], times: 1, units: 23 }]
}

test "a letter inside a ligature isn't blamed for its own width" {
  was = font_of(letters, "f_i 480")
  now = font_of(letters.replace("f 300", "f 350"), "f_i 480")
  expect causes_of(was, now, "fia").is_empty()
}

test "ligatures are blamed one by one, unless they touch" {
  was = font_of(letters)
  now = font_of(letters, "f_i 480; f_l 515")
  expect causes_of(was, now, "fi fl") == [
    Cause { changes: [:added("fi")], times: 1, units: -20 },
    Cause { changes: [:added("fl")], times: 1, units: 5 },
  ]
  expect causes_of(was, now, "fifl")
    == [Cause { changes: [:added("fi"), :added("fl")], times: 1, units: -15 }]
}

test "a longer ligature is blamed for displacing a shorter one" {
  was = font_of(letters, "f_f 580")
  now = font_of(letters, "f_f 580; f_f_i 770")
  expect causes_of(was, now, "ffi") == [Cause { changes: [:added("ffi")], times: 1, units: -10 }]
}
