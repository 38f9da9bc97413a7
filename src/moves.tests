import ./sketches { Edit, SampleWord, Sketch, WholePoints, font_of, sample_of }

fn reflows_of(was: Font, now: Font, sample: Sample) -> List<Reflow> {
  find(Setter.new(was, now), Setter.new(now, was), sample)
}

test "one unit pushes a word down, and the next line follows" {
  was = font_of("space 1; a 2; b 2; c 2")
  now = font_of("space 1; a 3; b 2; c 2")
  cause = Cause { changes: [:width("a", 2, 3)], times: 1, units: 1 }
  shift = Shift { word: "b", old_excess: 0, new_excess: 1, causes: [cause] }
  [reflow] = reflows_of(was, now, sample_of("c c\n\ncc a b c cc", 5)) else panic("one reflow")
  expect reflow.paragraph == 2
  expect reflow.was == [OldLine { number: 2, text: "a b" }, OldLine { number: 3, text: "c" }]
  expect reflow.now == [
    NewLine { number: 2, text: "a", has_new_start: false, shift },
    NewLine { number: 3, text: "b c", has_new_start: true, shift: none },
  ]
}

test "a word is pulled up, against a change that pushes it down" {
  was = font_of("space 1; a 2; b 2")
  now = font_of("space 1; a 3; b 2", kerning: "space b -2")
  expect reflows_of(was, now, sample_of("a b", 4))[0].now[0].shift == Shift {
    word: "b",
    old_excess: 1,
    new_excess: 0,
    causes: [
      Cause { changes: [:spacing(" ", "b", 0, -2)], times: 1, units: -2 },
      Cause { changes: [:width("a", 2, 3)], times: 1, units: 1 },
    ],
  }
}

test "a smaller em makes the same numbers wider" {
  was = font_of("space 100; a 400")
  now = font_of("space 100; a 400", units_per_em: 500)
  expect reflows_of(was, now, sample_of("a a", 1000))[0].now[0].shift?.causes
    == [Cause { changes: [:units_per_em(1000, 500)], times: 1, units: 500 }]
}

test "a stand-in moves no break when a font is redrawn on a larger em" {
  was = font_of("space 100; a 200")
  now = font_of("space 200; a 400; ß 1000", units_per_em: 2000)
  sample = each(sample_of("a a?", 800), sample_of("a aß", 1000))
  expect reflows_of(was, now, sample).is_empty()
}

test "a new character doesn't hide a move beside it" {
  was = font_of("space 1; a 2")
  now = font_of("space 1; a 2; ß 2", kerning: "a a 1")
  expect reflows_of(was, now, sample_of("aa ß", 7)).size == 1
}

test "the moved lines match a plain typesetter's, and real changes account for each" (
  history: List<Edit>,
  edits: List<Edit>,
  more_words: List<SampleWord>,
  column: WholePoints,
) {
  was = Sketch {}.edited(history)
  now = was.edited(edits)
  words = "a fi affia i ffi fia fa f".words().map(word => "{word}")
    + more_words.map(word => "{word.name}")
  old_lines = was.set(words, column, now)
  new_lines = now.set(words, column, was)
  reflows = reflows_of(was.font(), now.font(), sample_of(words.join(" "), column, 16))
  expect reflows.is_empty() == (old_lines == new_lines)
  reflow = reflows.first() else return
  expect reflow.was.map(line => line.text)
    == old_lines.filter(line => not new_lines.has(line)).map(line => line.1)
  expect reflow.now.map(line => line.text)
    == new_lines.filter(line => not old_lines.has(line)).map(line => line.1)

  real_changes = changes.between(was.font(), now.font())
  for at, line in reflow.now {
    (start, text) = new_lines[line.number - 1]
    old_text = was.set(words[start..], column, now)[0].1
    expect (line.shift is none) == (old_text == text)
    shift = line.shift else {
      expect line.has_new_start and at > 0 and reflow.now[at - 1].number == line.number - 1
      continue
    }

    tried = "{min(old_text, text)} {shift.word}"
    expect max(old_text, text).starts_with(tried)
    expect shift.old_excess == was.measure(tried, now) - column * was.units_per_em / 16
    expect shift.new_excess == now.measure(tried, was) - column * now.units_per_em / 16
    expect (shift.old_excess > 0) != (shift.new_excess > 0)
    expect shift.causes.sum(cause => cause.units) == shift.new_excess - shift.old_excess
    expect (shift.causes[0].units > 0) == (shift.new_excess > 0)
    for cause in shift.causes {
      expect cause.changes.size > 0 and cause.changes.all(change => real_changes.has(change))
    }
  }
}
