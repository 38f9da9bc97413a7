import ./reading { changes_in, lists_exactly, section_of }
import ./sketches { Edit, Mark, SampleWord, Sketch, WholePoints, font_of, releases_of, sample_of }

const letters = "space 1; a 2; f 2; i 2"

// Two sketches' spacings differ by at most 12.
type SmallTolerance = Int where 0 <= it <= 12

fn notes_for(shipped: [Font], font: Font, tolerance: Tolerance = 0) -> List<Text> {
  draft("Rigi 9", verdicts.review(releases_of(shipped), font, [sample_of("a fi", 7)]), tolerance)
}

test "a first release is counted" {
  expect draft_first("Rigi 1", font_of(letters, "f_i 3"))
    == ["Rigi 1: the first release", "", "It has 4 characters and 1 ligature."]
}

test "every change is listed under its heading" {
  was = font_of(letters, "f_i 3")
  expect notes_for([was, was], font_of("space 1; a 3; f 2; i 2; ö 2", kerning: "f a -1")) == [
    "Rigi 9: a breaking change",
    "",
    "Documents set in 2 may reflow. Check their line breaks after you update.",
    "Documents may also reflow if you're updating from 1.",
    "",
    "Breaking",
    "  width of a: 2 → 3",
    "  removed ligature f_i",
    "",
    "Added",
    "  new character ö",
    "",
    "Spacing",
    "  spacing of f before a: 0 → -1",
  ]
}

test "line breaks are only promised where no existing text can move" {
  was = font_of(letters)
  expect notes_for([was], was)[2]
    == "No measurement has changed, so documents set in 1 keep their line breaks."
  expect notes_for([was], font_of("{letters}; ö 2", kerning: "f ö -1"))[2]
    == "Documents set in 1 keep their line breaks if they use only its characters."
  expect notes_for([was], each(font_of(letters, "f_i 3"), font_of(letters, kerning: "f f 1")))[2]
    == "No width has changed since 1 and no sample reflows, but a tight line elsewhere could."
}

// "aa" is wider in release 2 than in 1, though no sample moved.
test "the promise about old characters isn't made to those who skipped a respacing" {
  shipped = [font_of(letters), font_of(letters, kerning: "a a 1")]
  expect notes_for(shipped, font_of("{letters}; ö 2", kerning: "a a 1"))[2]
    == "Documents set in 2 keep their line breaks if they use only its characters."
}

// The sample is one word, which can't move, so it vouches for nothing. A reader takes a promise to
// be theirs, unless it names the release that it's for or they're warned.
test "a plain typesetter keeps the line breaks that the notes promise" (
  history: List<Edit>,
  new_mark: Mark,
  step: Edit,
  skipped_step: Edit,
  more_words: List<SampleWord>,
  column: WholePoints,
  tolerance: SmallTolerance,
) {
  now = Sketch {}.edited(history)
  undone: List<Edit> = each([], [:remove(new_mark)], [step], [:remove(new_mark), step])
  was = now.edited(undone)
  older = was.edited([skipped_step])
  releases = releases_of([older.font(), was.ungrouped().font()])
  notes = draft("Rigi 9", verdicts.review(releases, now.font(), [sample_of("x", 1)]), tolerance)
  promise = notes[2]
  if not promise.contains("keep") { return }

  var words = (SampleWord.all + more_words).map(word => "{word.name}")
  if promise.contains("only") {
    if not was.has(:space) { return }
    words.retain(word => was.can_write(word))
  }

  expect now.set(words, column, now) == was.set(words, column, was)
  expect promise.contains("set in 2 ")
    or notes.any(line => line.ends_with("updating from 1."))
    or now.set(words, column, now) == older.set(words, column, older)
}

test "a fix still warns those who skipped a breaking release" {
  now = font_of("a 2")
  expect notes_for([font_of("a 1"), now, now], now)[3]
    == "Documents may reflow if you're updating from 1."
}

test "each earlier release is judged for itself, and the newest is named first" {
  now = font_of(letters)
  reflows = font_of(letters, kerning: "f i 1")
  shipped = [reflows, font_of("space 1; a 2"), font_of("{letters}; z 2"), now, now]
  expect notes_for(shipped, now)[3..] == ["Documents may reflow if you're updating from 3, 1."]
  expect notes_for([shipped[1], now, now], now).size == 3
}

test "nothing is promised because a respacing was left out" {
  now = font_of(each(letters, "{letters}; ö 2"), kerning: "f f 1")
  expect notes_for([font_of(letters)], now, 1)[2]
    == "No width has changed since 1 and no sample reflows, but a tight line elsewhere could."
}

// The sample's line has one unit to spare in release 1, and none in 2.
test "slight respacing that moves a sample is breaking, and is warned of" {
  shipped = [font_of(letters, kerning: "f i -1"), font_of(letters)]
  expect notes_for(shipped, font_of(letters, kerning: "f i 1"), 1) == [
    "Rigi 9: a breaking change",
    "",
    "Documents set in 2 may reflow. Check their line breaks after you update.",
    "Documents may also reflow if you're updating from 1.",
  ]
}

test "slight respacing that keeps a sample from moving leaves the build a fix" {
  now = font_of(letters, kerning: "f i 2; a space -1; space f -1")
  expect notes_for([font_of(letters)], now, 1)[0] == "Rigi 9: a fix"
}

test "what's slight is counted in font units, whatever the em" {
  was = font_of(letters, kerning: "a a -10; f f -10")
  now = font_of(letters, kerning: "a a -20; f f -11", units_per_em: 2000)
  expect notes_for([was], now, 1)[3..] == [
    "",
    "Breaking",
    "  units per em: 1000 → 2000",
    "",
    "Spacing",
    "  spacing of a before a: -10 → -20",
  ]
}

test "only the largest tolerance leaves out the largest respacing" {
  (before, after) = each((-32_768, 32_767), (32_767, -32_768))
  was = font_of(letters, kerning: "a a {before}")
  now = font_of(letters, kerning: "a a {after}")
  expect notes_for([was], now, 65_534)[3..]
    == ["", "Spacing", "  spacing of a before a: {before} → {after}"]
  expect notes_for([was], now, 65_535).size == 3
}

test "the spacing reads as if slight pairs had kept theirs, and the rest is as without a tolerance" (
  history: List<Edit>,
  edits: List<Edit>,
  tolerance: SmallTolerance,
) {
  was = Sketch {}.edited(history)
  now = was.edited(edits)
  var restored = copy now, notable = List<Change>()
  kept_marks = was.marks().filter(mark => now.has(mark))
  for left in kept_marks {
    for right in kept_marks {
      (before, after) = (was.spacing(left, right), now.spacing(left, right))
      if before - tolerance <= after <= before + tolerance {
        restored.rules[(:glyph(left), :glyph(right))] = before
      } else {
        notable.push(:spacing(left.text, right.text, before, after))
      }
    }
  }

  shipped = [Sketch {}.font(), was.font()]
  spacing = section_of(notes_for(shipped, restored.font()), "Spacing")
  expect lists_exactly(changes_in(spacing), notable)
  whole = notes_for(shipped, now.font())
  rest = if whole.find("Spacing") is some(at) { whole[..at - 1] } else { whole[..] }
  expect notes_for(shipped, now.font(), tolerance) == rest + section("Spacing", spacing)
}
