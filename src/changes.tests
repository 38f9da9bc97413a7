import ./sketches { Edit, Sketch, font_of }

test "each kind of change" {
  was = font_of("a 500; b 500; c 500", kerning: "a b -10; a c -10")
  now = font_of("d 500; b 501; a 500", "a_b 900", "b a 5; a d -10", units_per_em: 2048)
  expect between(was, now) == [
    :units_per_em(1000, 2048),
    :width("b", 500, 501),
    :removed("c"),
    :added("ab"),
    :added("d"),
    :spacing("a", "b", -10, 0),
    :spacing("b", "a", 0, 5),
  ]
}

const capitals = "A 600; Ä 600; V 600; W 900"

test "regrouping isn't a change" {
  was = font_of(capitals, kerning: "left @A = A Ä; right @V = V W; @A @V -80; Ä W 0")
  now = font_of(
    capitals,
    kerning: each(
      "A V -80; A W -80; Ä V -80; V A 0",
      "left @x = Ä A; @x V -80; A W -80",
      "right @all = A Ä V W; A @all -80; A A 0; A Ä 0; Ä V -80",
    ),
  )
  expect between(was, now).is_empty()
}

test "moving a glyph between groups is a change, though no rule was touched" {
  was = font_of(capitals, kerning: "left @A = A Ä; left @V = V; @A W -80; @V W 10")
  now = font_of(capitals, kerning: "left @A = A; left @V = V Ä; @A W -80; @V W 10")
  expect between(was, now) == [:spacing("Ä", "W", -80, 10)]
}

test "writing out every pair of any table isn't a change" (edits: List<Edit>) {
  grouped = Sketch {}.edited(edits)
  expect between(grouped.font(), grouped.ungrouped().font()).is_empty()
  expect between(grouped.ungrouped().font(), grouped.font()).is_empty()
}

test "the changes are those found by trying every glyph and pair" (
  history: List<Edit>,
  edits: List<Edit>,
) {
  was = Sketch {}.edited(history)
  now = was.edited(edits)
  var expected = List<Change>()
  if was.units_per_em != now.units_per_em {
    expected.push(:units_per_em(was.units_per_em, now.units_per_em))
  }

  for mark in was.marks() {
    if not now.has(mark) {
      expected.push(:removed(mark.text))
    } else if was.widths[mark] != now.widths[mark] {
      expected.push(:width(mark.text, was.widths[mark], now.widths[mark]))
    }
  }

  for mark in now.marks() {
    if not was.has(mark) { expected.push(:added(mark.text)) }
  }

  kept = was.marks().filter(mark => now.has(mark))
  for left in kept {
    for right in kept {
      (before, after) = (was.spacing(left, right), now.spacing(left, right))
      if before != after {
        expected.push(:spacing(left.text, right.text, before, after))
      }
    }
  }

  expect between(was.font(), now.font()) == expected
}
