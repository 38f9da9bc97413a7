fn mistake_in(text: Str) -> Text {
  _ = read(text) catch mistake { return "{mistake.line else 0}: {mistake.message}" }
  "no mistake"
}

test "each column makes a sample, and a blank line ends a paragraph" {
  samples = read("== One | 9.5pt | 60mm 100pt\na  b\nc\n\n \n10\u{a0}km\n==Two|3mm|20mm\n// d")
  expect samples.map(sample => "{sample.title} {sample.size} {sample.column}")
    == ["One 9.5pt 60mm", "One 9.5pt 100pt", "Two 3mm 20mm"]
  expect samples.map(sample => sample.paragraphs.map(each => each.words.join("+")).join(" "))
    == ["a+b+c 10\u{a0}km", "a+b+c 10\u{a0}km", "//+d"]
}

test "two files that each begin with a byte-order mark can be joined" {
  samples =
    read("\u{feff}== Wide | 10pt | 700pt\naa\n" + "\u{feff}== Tight | 10pt | 7pt\na fi aa\n")
  expect samples.map(sample => sample.label()) == [`"Wide", 10pt in 700pt`, `"Tight", 10pt in 7pt`]
}

fn characters_with(property: Str) -> List<Char> {
  ends = unicode.property_ranges(property) else panic("Unicode has no {property}")
  var characters = List<Char>()
  for range in ends.chunks(2) {
    for code in range[0]..=range[1] { characters.push(Char.of(u32(code)) else panic("it's valid")) }
  }

  characters
}

// README.md's list, by kind, without the characters that end a line.
fn invisible_kinds() -> List<List<Char>> {
  kinds = ["White_Space", "Cc", "Default_Ignorable_Code_Point"].map(name => characters_with(name))
  (kinds + ["\u{fff9}\u{fffa}\u{fffb}\u{fffc}\u{2800}".char_list()]).map(
    kind => kind.filter(character => character is not '\n' | '\r')
  )
}

fn invisibles() -> List<Char> { invisible_kinds().flat_map(kind => kind) }

// Each kind is drawn as often as the others, though one has nearly all the characters.
data Invisible { kind: u8, member: u16 }

fn spell_invisible(picks: [Invisible]) -> Text {
  kinds = invisible_kinds()
  var text = ""
  for pick in picks {
    kind = kinds[Int(pick.kind) % kinds.size]
    text.push_char(kind[Int(pick.member) % kind.size])
  }

  text
}

const above = "== A | 1pt | 2pt\na\n"
const heading = "== B | 3pt | 4pt 5mm..6.5mm"
const no_heading = `3: this line ends like a heading, but doesn't begin with "=="`

test "every invisible character is ignored at both ends of a heading" {
  expected = read("{above}{heading}\nb")
  for mark in invisibles() { expect read("{above}{mark}{heading}{mark}\nb") == expected }
}

test "a line that looks like a heading is one" (before: List<Invisible>, after: List<Invisible>) {
  below = "{spell_invisible(before)}{heading}{spell_invisible(after)}\nb\n"
  expect read(above + below) == read(above) + read("{heading}\nb")
  expect read(below) == read("{heading}\nb")
  expect mistake_in("{above}x{below}") == no_heading
}

test "whatever comes before its size, a heading is read or refused" (start: Text) {
  line = "{start.replace("\n", "").replace("\r", "")}| 3pt | 4pt 5mm..6.5mm"
  samples = read("{above}{line}\nb") catch mistake {
    expect mistake.line == 3
    return
  }

  expect samples.size == 3
}

// The heading is hidden by a mark between its = signs, and has another anywhere else. A mark that
// leaves a gap is only hard to see in place of a space.
test "invisible characters inside a heading never make it text" (marks: [Invisible; 2], place: u8) {
  (first, second) = (spell_invisible(marks[..1]), spell_invisible(marks[1..]))
  rest = heading[1..]
  at = Int(place) % rest.size
  leaves_gap = second == "\u{2800}" or characters_with("White_Space").has(second.char_list()[0])
  marked = if leaves_gap { rest.replace(" ", second) } else { "{rest[..at]}{second}{rest[at..]}" }
  expect mistake_in("{above}={first}{marked}\nb") == no_heading
}

test "a line that doesn't end in a valid size and columns is text" {
  line = each(
    "= B",
    "3pt | 4pt",
    "B | 3pt",
    "B | 3pt |",
    "B | | 4pt",
    "B | 3pt | 4pt |",
    "B | 3pt | 4pt wide",
    "B | 3 pt | 4pt",
    "B | 3pt 4pt | 5pt",
    "B | 0pt | 4pt",
    "B | 3pt..4pt | 5pt",
    "B | 3pt | 5pt..4pt",
    "B | 3pt | 4pt..5mm",
  )
  expect read("{above}{line}")[0].paragraphs.map(each => each.words.join(" ")) == ["a {line}"]
}

test "every invisible character leaves a line blank, and is kept in a line of text" {
  expected = read("{above}\nb")
  for mark in invisibles() {
    expect read("{mark}\n{above}{mark}\nb\n{mark}") == expected
    words = if mark is ' ' | '\t' | '\u{c}' { "b+c" } else { "{mark}b{mark}c+{mark}" }
    expect read("{above}{mark}b{mark}c {mark}")[0].paragraphs.map(each => each.words.join("+"))
      == ["a+{words}"]
  }
}

test "a line is blank just if all of it is invisible" (
  before: List<Invisible>,
  middle: Char?,
  after: List<Invisible>,
) {
  is_text = middle is some(character) and not (invisibles() + ['\n', '\r']).has(character)
  inner = if middle is some(character) { "{character}" } else { "" }
  line = "{spell_invisible(before)}{inner}{spell_invisible(after)}"
  expect read("{above}{line}\nb")[0].paragraphs.size == if is_text { 1 } else { 2 }
}

test "mistakes in the samples" {
  expect mistake_in("\n") == "0: there are no samples"
  expect mistake_in("== A | 1pt | 1pt\n\n== B | 1pt | 1pt\nb") == "1: this sample has no text"
  expect mistake_in(each("text", "== A | 1pt", "== | 1pt | 1pt", "== A | 1pt |"))
    == `1: expected a heading such as "== Title | 10pt | 60mm 85mm"`
  length = each("0pt", "-1pt", "10", "1in", "9.125pt", "1000001mm")
  expect mistake_in("== A | {length} | 1pt\na")
    == "1: \"{length}\" isn't a length from 0.01 to 1000000, such as 9.5pt or 60mm"
}

test "a range is one sample, among the heading's columns" {
  samples = read("== A | 10pt | 45mm 60.50mm..120mm 0.01pt..1000000pt\na")
  expect samples.map(sample => sample.label())
    == [`"A", 10pt in 45mm`, `"A", 10pt in 60.5mm..120mm`, `"A", 10pt in 0.01pt..1000000pt`]
  expect samples.map(sample => sample.columns().size()) == [1, 5951, 100_000_000]
}

test "a bad range is refused like a bad length" {
  no_length = "isn't a length from 0.01 to 1000000, such as 9.5pt or 60mm"
  range = each(
    "60mm..400pt",
    "2pt..1pt",
    "1pt..1.0pt",
    "1..2pt",
    "1pt..2",
    "0pt..1pt",
    "1pt..1000001pt",
    "1pt..2.001pt",
    "1pt..",
    "..2pt",
    "..",
    "1pt..2pt..3pt",
    "1pt...2pt",
  )
  expect mistake_in("== A | 1pt | {range}\na")
    == "1: \"{range}\" {no_length}, "
      + "or a range of them in one unit, narrowest first, such as 60mm..120mm"
  expect mistake_in("== A | 1pt..2pt | 3pt\na") == "1: \"1pt..2pt\" {no_length}"
  expect mistake_in("== A | 1pt | {each("1pt .. 2pt", "1pt.. 2pt", "1pt ..2pt")}\na")
    .contains(no_length)
}
