fn mistake_in(text: Str) -> Text {
  _ = read(text) catch mistake { return "{mistake.line else 0}: {mistake.message}" }
  "no mistake"
}

test "each column makes a sample, and a blank line ends a paragraph" {
  samples = read("== One | 9.5pt | 60mm 100pt\na  b\nc\n\n \n10\u{a0}km\n==Two|3mm|20mm\n// d")
  expect samples.map(sample => "{sample.title} {sample.size} {sample.column}")
    == ["One 9.5pt 60mm", "One 9.5pt 100pt", "Two 3mm 20mm"]
  expect samples.map(sample => sample.paragraphs.map(each => each.words.join("+")).join(" "))
    == ["a+b+c 10\u{a0}km", "a+b+c 10\u{a0}km", "//+d"]
}

test "two files that each begin with a byte-order mark can be joined" {
  samples =
    read("\u{feff}== Wide | 10pt | 700pt\naa\n" + "\u{feff}== Tight | 10pt | 7pt\na fi aa\n")
  expect samples.map(sample => sample.label()) == [`"Wide", 10pt in 700pt`, `"Tight", 10pt in 7pt`]
}

// No-break and typographic spaces, zero-width characters, direction marks and a soft hyphen.
const unseen =
  " \t\u{a0}\u{ad}\u{2003}\u{2009}\u{200b}\u{200e}\u{202a}\u{202f}\u{2060}\u{3000}\u{feff}"

test "a line that looks like a heading is one" (picks: List<u8>) {
  marks = unseen.char_list()
  indent = picks.map(pick => "{marks[Int(pick) % marks.size]}").join("")
  (above, below) = ("== A | 1pt | 2pt\na\n", "== B | 3pt | 4pt\nb\n")
  expect read(above + indent + below) == read(above) + read(below)
  expect read(indent + above) == read(above)
  expect read("{above}x{indent}{below}").size == 1
}

test "a column is converted to font units exactly" {
  expect read("== A | 10pt | 200pt\na")[0].room(1000) == 20_000
  expect read("== A | 72pt | 25.4mm\na")[0].room(2048) == 2048
  expect read("== A | 10pt | 80mm\na")[0].room(1000) == 22_677
  expect read("== A | 0.01pt | 1000000mm\na")[0].room(16_384) == 4_644_283_464_566
}

test "mistakes in the samples" {
  expect mistake_in("\n") == "0: there are no samples"
  expect mistake_in("== A | 1pt | 1pt\n\n== B | 1pt | 1pt\nb") == "1: this sample has no text"
  expect mistake_in(each("text", "== A | 1pt", "== | 1pt | 1pt", "== A | 1pt |"))
    == `1: expected a heading such as "== Title | 10pt | 60mm 85mm"`
  length = each("0pt", "-1pt", "10", "1in", "9.125pt", "1000001mm")
  expect mistake_in("== A | {length} | 1pt\na")
    == "1: \"{length}\" isn't a length from 0.01 to 1000000, such as 9.5pt or 60mm"
}

test "a range is one sample, among the heading's columns" {
  samples = read("== A | 10pt | 45mm 60.50mm..120mm 0.01pt..1000000pt\na")
  expect samples.map(sample => sample.label())
    == [`"A", 10pt in 45mm`, `"A", 10pt in 60.5mm..120mm`, `"A", 10pt in 0.01pt..1000000pt`]
  expect samples.map(sample => sample.columns().size()) == [1, 5951, 100_000_000]
}

test "a bad range is refused like a bad length" {
  no_length = "isn't a length from 0.01 to 1000000, such as 9.5pt or 60mm"
  range = each(
    "60mm..400pt",
    "2pt..1pt",
    "1pt..1.0pt",
    "1..2pt",
    "1pt..2",
    "0pt..1pt",
    "1pt..1000001pt",
    "1pt..2.001pt",
    "1pt..",
    "..2pt",
    "..",
    "1pt..2pt..3pt",
    "1pt...2pt",
  )
  expect mistake_in("== A | 1pt | {range}\na")
    == "1: \"{range}\" {no_length}, "
      + "or a range of them in one unit, narrowest first, such as 60mm..120mm"
  expect mistake_in("== A | 1pt..2pt | 3pt\na") == "1: \"1pt..2pt\" {no_length}"
  expect mistake_in("== A | 1pt | {each("1pt .. 2pt", "1pt.. 2pt", "1pt ..2pt")}\na")
    .contains(no_length)
}

// Joined in any order, these make odd titles, lines that nearly look blank and near-headings.
table Piece | text: Str {
  letter    | "a"
  equals    | "="
  bar       | "|"
  quote     | "\""
  space     | " "
  tab       | "\t"
  line_end  | "\n"
  carriage  | "\r"
  form_feed | "\u{c}"
  next_line | "\u{85}"
  no_break  | "\u{a0}"
  soft      | "\u{ad}"
  mark      | "\u{feff}"
  heading   | "\n== B | 1000000mm | 0.01pt 100.50mm 0.01mm..0.02mm\nb"
}

// Otherwise a release could be shipped, and then be refused as damage for good.
test "whatever samples are read could have been supplied" (title: [Piece; 2], body: List<Piece>) {
  joined = body.map(piece => piece.text).join("")
  text = each(
    "=={title[0].text}{title[1].text}| 10pt | 20pt\na",
    "== A | 10pt | 20pt\n{joined}",
    "== A | 10pt | 20pt\n\u{ad}{joined}a",
  )
  samples = read(text) catch Mistake(_) { return }
  expect could_be_supplied(samples)
}

// Earlier versions of the program saved each of these as a paragraph.
test "a saved paragraph may look blank, or like a heading" {
  text = each(
    "\u{200f}",
    "\u{ad} \u{2800} \u{0}",
    "\u{1a}== B | 10pt | 23pt Ta Ta",
    "\u{fffc}== B",
    "= B | 10pt | 23pt 20mm..30mm",
  )
  paragraph = Paragraph { number: 1, words: text.words().map(word => "{word}") }
  expect could_be_supplied([Sample { ..read("== A | 1pt | 1pt\na")[0], paragraphs: [paragraph] }])
}
