import ./sketches { Edit, Mark, SampleWord, Sketch, font_of, sample_of }

fn untried_in(was: Font, now: Font, text: Str) -> List<Change> {
  untried(was, now, changes.between(was, now), [sample_of(text, 100)])
}

test "a pair is only tried where its glyphs meet" {
  was = font_of("space 1; a 1; f 1; i 1", "f_i 1")
  now = font_of("space 1; a 1; f 1; i 1", "f_i 1", "a f 1; f a 1; f i 1; a space 1; space a 1")
  expect untried_in(was, now, "fa fi\n\na")
    == [:spacing(" ", "a", 0, 1), :spacing("a", "f", 0, 1), :spacing("f", "i", 0, 1)]
}

test "a new ligature needs a sample only if existing text could use it" {
  was = font_of("space 1; f 1; i 1")
  now = font_of("space 1; f 1; i 1; l 1", "f_f 1; f_i 1; f_l 1")
  expect untried_in(was, now, "fi") == [:added("ff")]
}

test "stand-ins are the added, removed and unknown characters in the samples" {
  (was, now) = (font_of("space 1; a 1; b 1"), font_of("space 1; a 1; c 1; d 1"))
  expect stand_ins(was, now, [sample_of("cab ?", 100)]) == ["?", "b", "c"]
}

test "a new ligature's old spacing is that of the glyphs that began and ended its letters" {
  letters = "space 1; a 1; f 1; i 1"
  was = font_of(letters, "f_f 1", "a f 1; a f_f 2; i a 3; f_f a 4")
  now = font_of(
    "{letters}; b 1",
    "f_f_i 1; f_b 1",
    "a f 1; i a 5; b f_f_i 6; f_b a 7; f_f_i f_f_i 8",
  )
  expect untried_in(was, now, "ffi")
    == [:spacing("a", "ffi", 2, 0), :spacing("ffi", "a", 3, 0), :spacing("i", "a", 3, 5)]
}

// The build usually has a new ligature, and both fonts have spacing for it to differ in.
data Update { history: List<Edit>, edits: List<Edit>, joined: Mark }

fn Update.sketches(self) -> (Sketch, Sketch) {
  spaced: List<Edit> = [:space_pair(:i, :a, -1), :set_rule(:group(:round), :glyph(:f), 2)]
  was = Sketch {}.edited(spaced + @history)
  (was, was.edited(@edits + [Edit.set_width(@joined, 1)]))
}

fn marks_in(font: Sketch, other: Sketch, text: Str) -> List<Text> {
  font.place(text, other).map(placed => placed.mark?.text else "?")
}

fn has_pair(run: [Text], left: Str, right: Str) -> Bool {
  any at in 1..run.size { run[at - 1] == left and run[at] == right }
}

// A glyph of the old font is set alone as itself.
fn old_spacing(was: Sketch, left: Mark, right: Mark) -> Int {
  ended = was.place(left.text, was).last()?.mark else panic("it can be written")
  began = was.place(right.text, was).first()?.mark else panic("it can be written")
  was.spacing(ended, began)
}

test "the untried changes are those that a plain typesetter never meets" (
  update: Update,
  words: List<SampleWord>,
) {
  (was, now) = update.sketches()
  text = (words + [SampleWord.fa]).map(word => word.name).join(" ")
  run = marks_in(now, was, text)
  writable = now.marks().filter(mark => was.can_write(mark.text))
  var unmet = writable
    .filter(mark => not was.has(mark) and not run.has(mark.text))
    .map(mark => Change.added(mark.text))
  for left in writable {
    for right in writable {
      if not (was.has(left) or was.has(right)) or has_pair(run, left.text, right.text) { continue }
      (before, after) = (old_spacing(was, left, right), now.spacing(left, right))
      if before != after { unmet.push(:spacing(left.text, right.text, before, after)) }
    }
  }

  expect untried_in(was.font(), now.font(), text) == unmet
}

// How much wider two texts are together than apart.
fn gap(font: Sketch, other: Sketch, left: Str, right: Str) -> Int {
  font.measure("{left}{right}", other) - font.measure(left, other) - font.measure(right, other)
}

test "a gap beside a glyph that both fonts have never changes unseen" (update: Update) {
  (was, now) = update.sketches()
  listed = untried_in(was.font(), now.font(), "x")
  writable = now.marks().filter(mark => was.can_write(mark.text))
  for left in writable {
    for right in writable {
      (first, second) = (left.text, right.text)
      stay_apart = [(was, now), (now, was)].all(((font, other)) => {
        marks_in(font, other, "{first}{second}")
          == marks_in(font, other, first) + marks_in(font, other, second)
      })

      if not (stay_apart and (was.has(left) or was.has(right))) { continue }
      (before, after) = (gap(was, now, first, second), gap(now, was, first, second))
      expect listed.has(:spacing(first, second, before, after)) == (before != after)
    }
  }
}
