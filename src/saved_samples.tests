import ./rows { Mistake }
import ./sample_file { read }
import ./samples { Paragraph }

// Joined in any order, these make odd titles, lines that nearly look blank and near-headings.
table Piece | text: Str {
  letter    | "a"
  equals    | "="
  bar       | "|"
  quote     | "\""
  space     | " "
  tab       | "\t"
  line_end  | "\n"
  carriage  | "\r"
  form_feed | "\u{c}"
  next_line | "\u{85}"
  no_break  | "\u{a0}"
  soft      | "\u{ad}"
  mark      | "\u{feff}"
  control   | "\u{1a}"
  size      | " | 1pt "
  column    | "| 2pt"
  heading   | "\n== B | 1000000mm | 0.01pt 100.50mm 0.01mm..0.02mm\nb"
}

// Otherwise a release could be shipped, and then be refused as damage for good.
test "whatever samples are read could have been supplied" (title: [Piece; 2], body: List<Piece>) {
  joined = body.map(piece => piece.text).join("")
  text = each(
    "=={title[0].text}{title[1].text}| 10pt | 20pt\na",
    "== A | 10pt | 20pt\n{joined}",
    "== A | 10pt | 20pt\n\u{ad}{joined}a",
  )
  samples = read(text) catch Mistake(_) { return }
  expect could_be_supplied(samples)
}

// Earlier versions of the program saved each of these as a paragraph.
test "a saved paragraph may look blank, or like a heading" {
  text = each(
    "\u{200f}",
    "\u{ad} \u{2800} \u{0}",
    "\u{1a}== B | 10pt | 23pt Ta Ta",
    "\u{fffc}== B",
    "= B | 10pt | 23pt 20mm..30mm",
  )
  paragraph = Paragraph { number: 1, words: text.words().map(word => "{word}") }
  expect could_be_supplied([Sample { ..read("== A | 1pt | 1pt\na")[0], paragraphs: [paragraph] }])
}

test "a paragraph may end like a heading, if none of its lines does" {
  expect could_be_supplied(read("== A | 1pt | 2pt\na\nb | 3pt\n| 4pt"))
}
