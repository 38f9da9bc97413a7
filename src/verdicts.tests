import ./sketches { Edit, Sketch, WholePoints, font_of, releases_of, sample_of }

const letters = "space 1; a 2; f 2; i 2; z 2"

// The sample's first line is exactly full.
fn review_of(shipped: [Font], font: Font) -> Review {
  review(releases_of(shipped), font, [sample_of("a fi aa", 7)])
}

fn verdict_of(was: Font, now: Font) -> Verdict { review_of([was], now).verdict }

test "a removal, a width or the em is breaking, though no sample moves" {
  was = font_of(letters, "z_z 3")
  builds = [
    font_of("space 1; a 2; f 2; i 2"),
    font_of("space 1; a 2; f 2; i 2; z 3", "z_z 3"),
    font_of(letters),
    font_of(letters, "z_z 4"),
    font_of(letters, "z_z 3", units_per_em: 1001),
  ]

  found = review_of([was], builds[each(0..5)])
  expect found.latest.moved.is_empty()
  expect found.verdict == :breaking
}

test "spacing is a fix until it moves a break" {
  was = font_of(letters)
  expect verdict_of(was, was) == :fix
  expect verdict_of(was, font_of(letters, kerning: "f i -1; z z 9")) == :fix
  expect verdict_of(was, font_of(letters, kerning: "f i 1")) == :breaking
}

test "a new glyph is an addition until it moves a break" {
  was = font_of(letters)
  expect verdict_of(was, font_of("{letters}; b 9", kerning: "a b 5; f i -1")) == :addition
  expect verdict_of(was, font_of(letters, "f_i 3")) == :addition
  expect verdict_of(was, font_of(letters, "f_i 5")) == :breaking
  expect verdict_of(font_of("space 1; a 2; f 2"), font_of(letters, "f_i 9")) == :addition
}

test "the latest release decides, and each earlier one has its own verdict" {
  now = font_of(letters)
  found = review_of([font_of(letters, kerning: "f i 1"), font_of("space 1; a 2"), now], now)
  expect found.verdict == :fix
  expect found.earlier.map(each => "{each.version} {each.verdict.name} {each.moved.size}")
    == ["2 addition 0", "1 breaking 1"]
}

test "going back to an older width is breaking" {
  expect review_of([font_of("z 1"), font_of("z 2")], font_of("z 1")).verdict == :breaking
}

test "a removed character may only come back as it last was" {
  shipped = [font_of("a 2; z 1"), font_of("a 2; z 2"), font_of("a 2")]
  expect review_of(shipped, font_of("a 2; z 2")).verdict == :addition
  found = review_of(shipped, font_of("a 2; z 1"))
  expect found.verdict == :breaking
  expect found.comebacks == [Comeback { glyph: "z", version: "2", was: 2, now: 1 }]
}

test "the verdict matches the spec's words" (history: List<Edit>, step: Edit, column: WholePoints) {
  was = Sketch {}.edited(history)
  now = was.edited([step])
  text = "a fi affia i ffi fia fa f"
  words = text.words().map(word => "{word}")
  is_breaking = was.units_per_em != now.units_per_em
    or was.marks().any(mark => not now.has(mark) or now.widths[mark] != was.widths[mark])
    or was.set(words, column, now) != now.set(words, column, was)
  expected: Verdict = if is_breaking {
    :breaking
  } else if now.marks() != was.marks() {
    :addition
  } else {
    :fix
  }

  releases = releases_of([was.font()])
  samples = [sample_of(text, column, 16)]
  expect review(releases, now.font(), samples).verdict == expected
  expect review(releases, now.ungrouped().font(), samples) == review(releases, now.font(), samples)
}
