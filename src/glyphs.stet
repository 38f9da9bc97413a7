// Glyphs, and how the tables and the reports spell them.
import unicode

// A glyph is identified by the text that it stands for: one character, or several for a ligature.
// So spelling it another way in a table never counts as a change.
pub type Glyph = Text

pub const space = " "

pub fn is_ligature(glyph: Str) -> Bool { glyph.char_count() > 1 }

pub fn characters(text: Str) -> List<Glyph> { text.char_list().map(character => "{character}") }

// Reads a spelling such as `A`, `U+00C4`, `space` or, for a ligature, `f_f_i`.
pub fn parse(spelling: Str) -> Glyph? {
  if spelling == "_" { return "_" }
  var glyph = ""
  for part in spelling.split('_') { glyph.push_char(try parse_character(part)) }
  glyph
}

fn parse_character(spelling: Str) -> Char? {
  if spelling == "space" { return ' ' }
  if spelling.strip_prefix("U+") is some(digits) {
    return Char.of(try u32.of(try digits.parse_digits(16)))
  }

  [character] = spelling.char_list() else return none
  character
}

// Returns a spelling that `parse` reads back, and that's visible on a screen.
pub fn spell(glyph: Str) -> Text {
  if glyph == "_" { return "_" }
  glyph.char_list().map(spell_character).join("_")
}

pub fn spell_all(glyphs: [Glyph]) -> Text { glyphs.map(glyph => spell(glyph)).join(" ") }

fn spell_character(character: Char) -> Text {
  if character == ' ' { return "space" }
  if character != '_' and is_visible_alone(character) { return "{character}" }
  "U+{Int(character).hex(4).upper_ascii()}"
}

fn is_visible_alone(character: Char) -> Bool {
  unicode.is_printable(character)
    and not unicode.is_default_ignorable(character)
    and unicode.category(character) is not :nonspacing_mark | :enclosing_mark
}
