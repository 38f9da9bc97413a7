import ./release { Release }
import ./verdicts

const valid: List<Text> = [
  "space 2\na 5\nU+00E4 5\nf 3\ni 2 // narrow\n",
  "f_i 4\n",
  "left @a = a ä\nright @f = f f_i\n@a @f -1\nä f_i 0\n",
  "== Test | 16pt | 20pt 7.5mm\nafi äfi a\nfa\n\nia\n",
]

fn build_of(texts: [Text]) -> Build {
  widths = tables.read_widths(texts[0], texts[1])
  font = Font { units_per_em: 16, widths, kerning: tables.read_kerning(texts[2], widths) }
  Build { name: "Test", version: "1", font, samples: sample_file.read(texts[3]) }
}

// Changes one character of a valid build, or cuts a file off there.
test "a damaged build is reviewed, or refused as a mistake" (position: u8, replacement: Char?) {
  var texts = copy valid
  edit text = texts[each(0..4)]
  before = text.first_chars(Int(position) % text.char_count())
  after = text[text.first_chars(before.char_count() + 1).size..]
  text = if replacement is some(character) { "{before}{character}{after}" } else { "{before}" }
  damaged = build_of(texts) catch mistake {
    expect not mistake.message.is_empty()
    return
  }

  shipped = Release { version: "0", font: build_of(valid).font }
  review = verdicts.review([shipped], damaged.font, damaged.samples)
  expect review.latest.moved.is_empty() or not review.changes.is_empty()
}
