import ./reading { blanks_in, changes_in, lists_exactly, number_in, section_of }
import ./sketches { Edit, SampleWord, Sketch, WholePoints, font_of, releases_of, sample_of }
import ./release_notes
import ./font { Font }
import ./sample_file
import ./samples { Sample }

// What `check` prints for the next version of a font, whose releases are given oldest first.
fn report_on(shipped: [Font], font: Font, samples: [Sample]) -> List<Text> {
  releases = releases_of(shipped)
  candidate = Build { name: "Rigi", version: "{shipped.size + 1}", font, samples }
  write(candidate, releases, verdicts.review(releases, font, samples))
}

test "each paragraph is shown with its own causes" {
  was = font_of("space 1; a 2; f 2; i 2", "f_f 3")
  now = font_of("space 1; a 1; f 2; i 2", "f_i 1")
  lines = report_on([was], now, [sample_of("aa aa\n\na\n\nfffi a", 8)])
  expected = """
    Rigi 2 is a breaking change: it removes 1 glyph, alters 1 shipped width, adds 1 glyph, and reflows 1 sample.

    Changes since 1
      width of a: 2 → 1
      removed ligature f_f
      new ligature f_i

    Samples, compared with 1
      "Test", 1000pt in 8pt, paragraph 1
        was  1 | aa
        was  2 | aa
        now  1 | aa aa
        Line 1 has room for "aa", which was 1 unit over and now fits with 3 to spare:
            -4  width of a: 2 → 1 (4 times)

      "Test", 1000pt in 8pt, paragraph 3
        was  1 | fffi
        was  2 | a
        now  1 | fffi a
        Line 1 has room for "a", which was 2 units over and now fits with 1 to spare:
            -2  removed ligature f_f and new ligature f_i
            -1  width of a: 2 → 1
    """
  expect lines.join("\n") == expected
}

// "zz" was on line 3, and still is.
test "a line that starts at a new word is traced to the line above too" {
  letters = "space 1; a 2; f 2; i 2; z 2"
  now = font_of(letters, kerning: "a a -2; z z 1")
  lines = report_on([font_of(letters)], now, [sample_of("aa ff i zz", 7)])
  expected = """
    "Test", 1000pt in 7pt, paragraph 1
      was  1 | aa
      was  2 | ff i
      now  1 | aa ff
      now  2 | i
      Line 1 has room for "ff", which was 2 units over and now fits with 0 to spare:
          -2  spacing of a before a: 0 → -2
      Line 2 moves because line 1 did.
      Line 2 has no room for "zz", which would have fitted with 0 units to spare and is now 1 over:
          +1  spacing of z before z: 0 → 1
    """
  expect section_of(lines, "Samples, compared with 1").join("\n") == expected
}

test "the report and the notes, read back, have each change once and no other" (
  history: List<Edit>,
  edits: List<Edit>,
) {
  was = Sketch {}.edited(history)
  now = was.edited(edits).font()
  (shipped, samples) = ([was.font()], [sample_of("a", 9)])
  lines = report_on(shipped, now, samples)
  real = changes.between(was.font(), now)
  expect lists_exactly(changes_in(section_of(lines, "Changes since 1")), real)

  notes = release_notes.draft("2", verdicts.review(releases_of(shipped), now, samples), 0)
  added = real.filter(change => change is :added(_))
  spaced = real.filter(change => change is :spacing(_, _, _, _))
  others = real.filter(change => not added.has(change) and not spaced.has(change))
  expect lists_exactly(changes_in(section_of(notes, "Added")), added)
  expect lists_exactly(changes_in(section_of(notes, "Spacing")), spaced)
  expect lists_exactly(changes_in(section_of(notes, "Breaking")), others)
}

const pushed_down = "Line _ has no room for _ which fitted with _ _ to spare and is now _ over:"
const pulled_up = "Line _ has room for _ which was _ _ over and now fits with _ to spare:"

// How far a line says that a word's end has moved, whichever tense it's told in.
fn move_in(line: Str) -> Int? {
  told = line.replace("would have been", "was").replace("would have ", "")
  if blanks_in(told, pushed_down) is some([_, _, spare, _, over]) {
    return number_in(spare) + number_in(over)
  }

  some([_, _, over, _, spare]) = blanks_in(told, pulled_up) else return none
  -number_in(over) - number_in(spare)
}

test "the printed causes of a line add up to its printed move" (
  edits: List<Edit>,
  column: WholePoints,
) {
  sample = sample_of("a fi affia i ffi fia fa f", column, 16)
  lines = report_on([Sketch {}.font()], Sketch {}.edited(edits).font(), [sample])
  var owed = 0
  for line in section_of(lines, "Samples, compared with 1") {
    if move_in(line) is some(units) {
      expect owed == 0
      owed = units
    } else if line.words().first()?.to_int() is some(units) {
      owed -= units
    }
  }

  expect owed == 0
}

test "a line is told in the past tense only if the old font really started it there" (
  edits: List<Edit>,
  column: WholePoints,
) {
  was = Sketch {}
  now = was.edited(edits)
  text = "a fi affia i ffi fia fa f"
  words = text.words().map(word => "{word}")
  lines = report_on([was.font()], now.font(), [sample_of(text, column, 16)])
  printed = section_of(lines, "Samples, compared with 1").map(line => line.trim())
  old_starts = was.set(words, column, now).map(line => line.0)
  for index, (start, _) in now.set(words, column, was) {
    is_new_start = not old_starts.has(start)
    expect printed.has("Line {index + 1} moves because line {index} did.") == is_new_start
    for line in printed {
      if line.starts_with("Line {index + 1} has ") {
        expect line.contains("which would have") == is_new_start
      }
    }
  }
}

test "each release's stand-ins are the sample's characters that it or the build lacks" (
  histories: [List<Edit>; 3],
  edits: List<Edit>,
  words: List<SampleWord>,
) {
  now = Sketch {}.edited(edits)
  shipped = histories.map(history => Sketch {}.edited(history))
  text = (words + [SampleWord.fi]).map(word => word.name).join(" ")
  lines = report_on(shipped.map(was => was.font()), now.font(), [sample_of(text, 20, 16)])
  for at, was in shipped {
    lacking =
      glyphs.characters(text).filter(each => not (was.can_write(each) and now.can_write(each)))
    named = section_of(lines, "Set as stand-ins, since {at + 1} or this build lacks them")
    expect named.join("") == glyphs.spell_all(Set.of(lacking).keys().sorted())
  }
}

// The build has no spacing. Each release's is given, oldest first.
fn report_on_range(kernings: [Str], samples_text: Str) -> List<Text> {
  letters = "space 250; a 500; b 500; c 500"
  shipped = kernings.map(kerning => font_of(letters, kerning: kerning))
  report_on(shipped, font_of(letters), sample_file.read(samples_text))
}

// The first paragraph gives the trace, and the five stretches that are printed.
const long_range = "== A | 10pt | 1pt..200pt\naa aa aa aa aa aa aa\n\nbbc bbbbbbbbbbbbbbb\n\n"

fn from_first(lines: [Text]) -> List<Text> {
  heading = lines.first_where(line => line.starts_with("From 1 ")) else panic("it's compared")
  section_of(lines, heading)
}

test "the same lines move in a range if the same columns do, for the same reasons" {
  lines = report_on_range(["a a -1; b c -9; c a 5", "a a -1; b c -9"], long_range)
  expect from_first(lines) == ["The same lines move as from 2, for the same reasons."]
}

test "a range is summed up again if the same columns move for another reason" {
  lines = report_on_range(["a a -1; b c -9", "a a -1; c space -9"], long_range)
  expect from_first(lines) == section_of(lines, "Samples, compared with 2")
    .map(line => line.replace("c before space", "b before c"))
}

// In each release, another pair cancels the move in one of the last two paragraphs.
test "a range is summed up again if other columns move, though they aren't printed" {
  text = "{long_range}bbc ccccccccccccccccccc"
  lines = report_on_range(["a a -1; b c -9; space c 9", "a a -1; b c -9; space b 9"], text)
  expect from_first(lines) == section_of(lines, "Samples, compared with 2")
}

test "changes that are blamed together get a line each, and ties go by code point" {
  was = font_of("space 1; B 2; a 2; ä 2; f 2; i 2", "f_f 3")
  now = font_of("space 1; B 1; a 1; ä 1; f 2; i 2", "f_i 1")
  sample = sample_file.read("== A | 1000pt | 1pt..20pt\nfffi äaB")
  lines = report_on([was], now, sample)
  expect section_of(lines, "Samples, compared with 1")[..7] == [
    `"A", 1000pt in 1pt..20pt, moves in 500 of 1,901 columns`,
    "  at 9pt..13.99pt",
    "  new ligature f_i, in 500 columns",
    "  removed ligature f_f, in 500 columns",
    "  width of B: 2 → 1, in 500 columns",
    "  width of a: 2 → 1, in 500 columns",
    "  width of ä: 2 → 1, in 500 columns",
  ]
}
