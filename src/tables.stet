// Reads the tables that a designer supplies. Nothing is guessed: a row that's unclear, or that
// repeats another, is a mistake.
import ./font { UnitsPerEm, Width }
import ./glyphs { Glyph }
import ./rows { Mistake }

pub data Header { name: Text, version: Text, units_per_em: UnitsPerEm }

pub fn read_header(text: Str) -> Header {
  var name: Text? = none, version: Text? = none, units_per_em: UnitsPerEm? = none
  var seen = Set<Text>()
  for row in rows.split(:font, text) {
    if row.words.any(word => word.has_controls()) {
      fail row.mistake("a control character is here")
    }

    match row.words {
      ["name", _, ..] => name = row.words[1..].join(" ")
      ["version", word] => version = word
      ["units-per-em", word] => units_per_em = row.number(word, 16, 16_384)
      else =>
        fail row.mistake("expected \"name NAME\", \"version WORD\" or \"units-per-em NUMBER\"")
    }

    if not seen.add(row.words[0]) { fail row.mistake("{row.words[0]} is given twice") }
  }

  Header {
    name: name else fail missing_line("name"),
    version: version else fail missing_line("version"),
    units_per_em: units_per_em else fail missing_line("units-per-em"),
  }
}

fn missing_line(key: Str) -> Mistake {
  Mistake { file: :font, line: none, message: "there's no \"{key}\" line" }
}

// Returns the widths of the characters and the ligatures together.
pub fn read_widths(characters: Str, ligatures: Str) -> Map<Glyph, Width> {
  var widths = Map<Glyph, Width>()
  for row in rows.split(:widths, characters) {
    glyph = add_width(edit widths, row)
    if glyphs.is_ligature(glyph) { fail row.mistake("a ligature belongs in ligatures.txt") }
  }

  for row in rows.split(:ligatures, ligatures) {
    glyph = add_width(edit widths, row)
    if not glyphs.is_ligature(glyph) { fail row.mistake("a character belongs in widths.txt") }
    for part in glyphs.characters(glyph) {
      if part == glyphs.space { fail row.mistake("a ligature can't join a space") }
      if not widths.has(part) { fail row.mistake("{glyphs.spell(part)} has no width") }
    }
  }

  widths
}

fn add_width(edit widths: Map<Glyph, Width>, row: rows.Row) -> Glyph {
  [spelling, width] = row.words else fail row.mistake("expected a glyph and its width")
  glyph = row.glyph(spelling)
  if widths.has(glyph) {
    fail row.mistake("{glyphs.spell(glyph)} already has a width")
  }

  widths[glyph] = row.number(width, 0, 65_535)
  glyph
}
