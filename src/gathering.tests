import ./sample_file
import ./sketches { font_of, releases_of }

fn gathered(shipped: [Text], own: Str) -> List<Text> {
  fonts = List.filled(shipped.size, font_of("a 1"))
  releases = releases_of(fonts, shipped.map(text => sample_file.read(text)))
  gather(releases, sample_file.read(own)).flat_map(
    sample => sample.paragraphs.map(
      paragraph => "{sample.label()}, {paragraph.number}: {paragraph.words.join(" ")}"
    )
  )
}

test "saved samples follow the build's, newest first, and keep their paragraphs' numbers" {
  shipped: List<Text> = [
    "== Old | 1pt | 2pt 3pt\na\n\nb\n\nc",
    "== New | 1pt | 2pt\nb\n\nd\n\nd\n== Newer | 1pt | 3pt\nc",
  ]
  expect gathered(shipped, "== Own | 1pt | 2pt\na\n\na") == [
    `"Own", 1pt in 2pt, 1: a`,
    `"Own", 1pt in 2pt, 2: a`,
    `"New" from 2, 1pt in 2pt, 1: b`,
    `"New" from 2, 1pt in 2pt, 2: d`,
    `"Newer" from 2, 1pt in 3pt, 1: c`,
    `"Old" from 1, 1pt in 2pt, 3: c`,
    `"Old" from 1, 1pt in 3pt, 1: a`,
    `"Old" from 1, 1pt in 3pt, 2: b`,
  ]
}

test "a repeat has the same words, size and column, however they're written" {
  own = "== Own | 72pt | 144pt\na b"
  expect gathered([each("== A | 25.4mm | 50.8mm\na\n  b", "== A | 72.0pt | 144.00pt\na\tb")], own)
    == [`"Own", 72pt in 144pt, 1: a b`]
  other = each("72pt | 144pt\nab", "72mm | 144pt\na b", "72pt | 50.79mm\na b", "36pt | 72pt\na b")
  expect gathered(["== Own | {other}"], own).size == 2
}

test "a paragraph in a range only repeats one in a range with the same unit and ends" {
  own = "== Own | 72pt | 72pt..144pt 216pt\na b"
  expect gathered(["== A | 25.4mm | 72.0pt..144.00pt\na b\n\nc"], own)[2..]
    == [`"A" from 1, 25.4mm in 72pt..144pt, 2: c`]
  other = each(
    "72pt | 25.4mm..50.8mm",
    "72pt | 72mm..144mm",
    "72pt | 72pt..143.99pt",
    "72pt | 72.01pt..144pt",
    "36pt | 72pt..144pt",
    "72pt | 72pt",
    "72pt | 144pt",
    "72pt | 216pt..217pt",
  )
  expect gathered(["== Own | {other}\na b"], own).size == 3
}

table Measure | text: Str | points: Int {
  inch        | "72pt"    | 72
  metric_inch | "25.4mm"  | 72
  two_inches  | "144pt"   | 144
}

type Wording = a | b
data Heading { size: Measure, columns: [Measure; 2], paragraphs: [Wording; 2] }

fn file_of(headings: [Heading]) -> Text {
  var text = ""
  for at, heading in headings {
    Heading { size, columns, paragraphs } = heading
    text += "== {at} | {size.text} | {columns[0].text} {columns[1].text}\n"
    for wording in paragraphs { text += "{wording.name}\n\n" }
  }

  text
}

test "a saved paragraph is left out just if it came earlier" (
  shipped: List<[Heading; 2]>,
  own: [Heading; 1],
) {
  var files: List<(Text, List<Heading>)> = [("", copy own[..])]
  for at, headings in reverse shipped { files.push((" from {at + 1}", copy headings[..])) }
  var earlier = List<(Int, Int, Wording)>(), expected = List<Text>()
  for (origin, headings) in files {
    for title, heading in headings {
      for column in heading.columns {
        label = "\"{title}\"{origin}, {heading.size.text} in {column.text}"
        for index, wording in heading.paragraphs {
          setting = (heading.size.points, column.points, wording)
          if origin.is_empty() or not earlier.has(setting) {
            expected.push("{label}, {index + 1}: {wording.name}")
          }

          earlier.push(setting)
        }
      }
    }
  }

  expect gathered(shipped.map(headings => file_of(headings)), file_of(own)) == expected
}
