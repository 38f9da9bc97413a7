// Reads the tables that a designer supplies. Nothing is guessed: a row that's unclear, or that
// repeats another, is a mistake.
import ./font { UnitsPerEm, Width }
import ./glyphs { Glyph }
import ./kerning { GroupName, Kerning, Rules, Side }
import ./rows { Mistake, Row }

pub data Header { name: Text, version: Text, units_per_em: UnitsPerEm }

pub fn read_header(text: Str) -> Header {
  var name: Text? = none, version: Text? = none, units_per_em: UnitsPerEm? = none
  var seen = Set<Text>()
  for row in rows.split(:font, text) {
    if row.words.any(word => word.has_controls()) {
      fail row.mistake("a control character is here")
    }

    match row.words {
      ["name", _, ..] => name = row.words[1..].join(" ")
      ["version", word] => version = word
      ["units-per-em", word] => units_per_em = row.number(word, 16, 16_384)
      else =>
        fail row.mistake("expected \"name NAME\", \"version WORD\" or \"units-per-em NUMBER\"")
    }

    if not seen.add(row.words[0]) { fail row.mistake("{row.words[0]} is given twice") }
  }

  Header {
    name: name else fail missing_line("name"),
    version: version else fail missing_line("version"),
    units_per_em: units_per_em else fail missing_line("units-per-em"),
  }
}

fn missing_line(key: Str) -> Mistake {
  Mistake { file: :font, line: none, message: "there's no \"{key}\" line" }
}

// Returns the widths of the characters and the ligatures together.
pub fn read_widths(characters: Str, ligatures: Str) -> Map<Glyph, Width> {
  var widths = Map<Glyph, Width>()
  for row in rows.split(:widths, characters) {
    glyph = add_width(edit widths, row)
    if glyphs.is_ligature(glyph) { fail row.mistake("a ligature belongs in ligatures.txt") }
  }

  for row in rows.split(:ligatures, ligatures) {
    glyph = add_width(edit widths, row)
    if not glyphs.is_ligature(glyph) { fail row.mistake("a character belongs in widths.txt") }
    for part in glyphs.characters(glyph) {
      if part == glyphs.space { fail row.mistake("a ligature can't join a space") }
      if not widths.has(part) { fail row.mistake("{glyphs.spell(part)} has no width") }
    }
  }

  widths
}

fn add_width(edit widths: Map<Glyph, Width>, row: Row) -> Glyph {
  [spelling, width] = row.words else fail row.mistake("expected a glyph and its width")
  glyph = row.glyph(spelling)
  if widths.has(glyph) {
    fail row.mistake("{glyphs.spell(glyph)} already has a width")
  }

  widths[glyph] = row.number(width, 0, 65_535)
  glyph
}

// The groups that are declared for one side of a pair.
type Groups { names: Set<GroupName> = Set(), by_member: Map<Glyph, GroupName> = Map() }

pub fn read_kerning(text: Str, widths: Map<Glyph, Width>) -> Kerning {
  var left = Groups {}, right = Groups {}, rule_rows = List<Row>()
  for row in rows.split(:kerning, text) {
    match row.words[0] {
      "left" => left.declare(row, widths)
      "right" => right.declare(row, widths)
      else => rule_rows.push(row)
    }
  }

  // The rules are read last, so that the order of the rows never matters.
  var table = Kerning { left_groups: left.by_member, right_groups: right.by_member }
  for row in rule_rows {
    [first, second, number] = row.words else fail row.mistake("expected a pair and its spacing")
    edit rules = match left.side(row, first, widths) {
      :glyph(glyph) => table.glyph_rules.get_or_insert(glyph, Rules {})
      :group(name) => table.group_rules.get_or_insert(name, Rules {})
    }

    spacing = row.number(number, -32_768, 32_767)
    replaced = match right.side(row, second, widths) {
      :glyph(glyph) => rules.by_glyph.put(glyph, spacing)
      :group(name) => rules.by_group.put(name, spacing)
    }

    if replaced is not none { fail row.mistake("{first} {second} already has a spacing") }
  }

  table
}

fn Groups.declare(edit self, row: Row, widths: Map<Glyph, Width>) {
  [side, name, "=", ..] =
    row.words else fail row.mistake("expected \"{row.words[0]} @NAME = GLYPHS\"")
  if not is_group_name(name) {
    fail row.mistake("\"{name}\" isn't a group's name, such as @round")
  }

  if not @names.add(name) { fail row.mistake("there's already a {side} group {name}") }
  for word in row.words[3..] {
    if @by_member.put(known_glyph(row, word, widths), name) is some(other) {
      fail row.mistake("{word} is already in the {side} group {other}")
    }
  }
}

fn Groups.side(self, row: Row, word: Str, widths: Map<Glyph, Width>) -> Side {
  if not is_group_name(word) { return :glyph(known_glyph(row, word, widths)) }
  if not @names.has(word) {
    fail row.mistake("there's no group {word} for that side of a pair")
  }

  :group(word)
}

// `@` and `@_a` are glyphs.
fn is_group_name(word: Str) -> Bool { word.starts_with("@") and glyphs.parse(word) is none }

fn known_glyph(row: Row, word: Str, widths: Map<Glyph, Width>) -> Glyph {
  glyph = row.glyph(word)
  if not widths.has(glyph) { fail row.mistake("{glyphs.spell(glyph)} has no width") }
  glyph
}
