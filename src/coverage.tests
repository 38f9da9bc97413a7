import ./sketches { Edit, SampleWord, Sketch, font_of, sample_of }

fn untried_in(was: Font, now: Font, text: Str) -> List<Change> {
  untried(was, now, changes.between(was, now), [sample_of(text, 100)])
}

test "a pair is only tried where its glyphs meet" {
  was = font_of("space 1; a 1; f 1; i 1", "f_i 1")
  now = font_of("space 1; a 1; f 1; i 1", "f_i 1", "a f 1; f a 1; f i 1; a space 1; space a 1")
  expect untried_in(was, now, "fa fi\n\na")
    == [:spacing(" ", "a", 0, 1), :spacing("a", "f", 0, 1), :spacing("f", "i", 0, 1)]
}

test "a new ligature needs a sample only if existing text could use it" {
  was = font_of("space 1; f 1; i 1")
  now = font_of("space 1; f 1; i 1; l 1", "f_f 1; f_i 1; f_l 1")
  expect untried_in(was, now, "fi") == [:added("ff")]
}

test "stand-ins are the added, removed and unknown characters in the samples" {
  (was, now) = (font_of("space 1; a 1; b 1"), font_of("space 1; a 1; c 1; d 1"))
  expect stand_ins(was, now, [sample_of("cab ?", 100)]) == ["?", "b", "c"]
}

test "the untried changes are those that a plain typesetter never meets" (
  edits: List<Edit>,
  words: List<SampleWord>,
) {
  was = Sketch {}
  now = was.edited(edits)
  text = (words + [SampleWord.fa]).map(word => word.name).join(" ")
  run = now.place(text, was).map(placed => placed.mark?.text else "?")
  unmet = changes.between(was.font(), now.font()).filter(change => match change {
    :spacing(left, right, _, _) => not any at in 1..run.size {
      run[at - 1] == left and run[at] == right
    }
    :added(glyph) => was.can_write(glyph) and not run.has(glyph)
    else => false
  })

  expect untried_in(was.font(), now.font(), text) == unmet
}
