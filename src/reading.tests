// Reads printed lines back, as a designer would. It shares only the spelling of glyphs with the
// program.
import ./changes { Change }
import ./glyphs { Glyph }

// The items below a heading, without their indentation.
pub fn section_of(lines: [Text], heading: Str) -> List<Text> {
  at = lines.find_where(line => line == heading) else return []
  var items = List<Text>()
  for line in lines[at + 1..] {
    if line.is_empty() { continue }
    items.push(line.strip_prefix("  ") else break)
  }

  items
}

pub fn changes_in(lines: [Text]) -> List<Change> { lines.flat_map(line => changes_on(line)) }

fn changes_on(line: Str) -> List<Change> {
  words = line.words().list()
  match words {
    ["removed", kind, ..] =>
      return glyphs_of_kind(kind, words[2..]).map(glyph => Change.removed(glyph))
    ["new", kind, ..] => return glyphs_of_kind(kind, words[2..]).map(glyph => Change.added(glyph))
    else => {}
  }

  (subject, some(numbers)) = line.cut_last_text(": ") else panic("no numbers in {line}")
  [before, "→", after] = numbers.words().list() else panic("no arrow in {line}")
  (was, now) = (number_in(before), number_in(after))
  if subject == "units per em" { return [:units_per_em(was, now)] }
  if subject.strip_prefix("width of ") is some(glyph) { return [:width(glyph_in(glyph), was, now)] }
  sides = subject.strip_prefix("spacing of ") else panic("no change in {line}")
  (lefts, some(rights)) = sides.cut_text(" before ") else panic("no pair in {line}")
  var pairs = List<Change>()
  for left in lefts.words() {
    for right in rights.words() {
      pairs.push(:spacing(glyph_in(left), glyph_in(right), was, now))
    }
  }

  pairs
}

fn glyphs_of_kind(kind: Str, spellings: [Str]) -> List<Glyph> {
  members = spellings.map(spelling => glyph_in(spelling))
  for glyph in members {
    noun = if glyph.char_count() == 1 { "character" } else { "ligature" }
    if kind != "{noun}{if members.size == 1 { "" } else { "s" }}" {
      panic("{glyph} is among {kind}")
    }
  }

  members
}

fn glyph_in(spelling: Str) -> Glyph {
  glyphs.parse(spelling) else panic("{spelling} isn't a glyph")
}

// The line's words in the form's blanks, which are written _. It's none if any other word differs.
pub fn blanks_in(line: Str, form: Str) -> List<Text>? {
  (words, wanted) = (line.words().list(), form.words().list())
  if words.size != wanted.size { return none }
  var blanks = List<Text>()
  for at, word in words {
    if wanted[at] == "_" { blanks.push(word) } else if wanted[at] != word { return none }
  }

  blanks
}

pub fn number_in(word: Str) -> Int { word.to_int() else panic("{word} isn't a number") }

// `wanted` has no repeats, so this also says that nothing is listed twice.
pub fn lists_exactly(listed: [Change], wanted: [Change]) -> Bool {
  listed.size == wanted.size and Set.of(listed) == Set.of(wanted)
}
