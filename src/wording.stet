// Puts changes into words.
import ./changes { Change }
import ./glyphs { Glyph, spell, spell_all }
import ./statements { Statement }
import ./verdicts { Comeback }

pub fn describe(change: Change) -> Text {
  match change {
    :units_per_em(was, now) => "units per em: {was} → {now}"
    :removed(glyph) => "removed {kind_of(glyph)} {spell(glyph)}"
    :added(glyph) => "new {kind_of(glyph)} {spell(glyph)}"
    :width(glyph, was, now) => "width of {spell(glyph)}: {was} → {now}"
    :spacing(left, right, was, now) => describe_pairs([left], [right], was, now)
  }
}

pub fn describe_comeback(comeback: Comeback) -> Text {
  Comeback { glyph, version, was, now } = comeback
  "width of {spell(glyph)}, last shipped in {version}: {was} → {now}"
}

// The line gives this change, with its numbers, and perhaps others like it.
pub spec fn tells_of(line: Text, change: Change) -> Bool {
  any statement: Statement {
    statements.says(statement, change) and line == describe_statement(statement)
  }
}

pub fn describe_all(found: [Change]) -> List<Text> {
  claim every change in found {
    any line in result { tells_of(line, change) }
  }

  statements.condense(found).map(describe_statement)
}

fn describe_statement(statement: Statement) -> Text {
  match statement {
    :alone(change) => describe(change)
    :removed(members) => "removed {describe_glyphs(members)}"
    :added(members) => "new {describe_glyphs(members)}"
    :pairs(lefts, rights, was, now) => describe_pairs(lefts, rights, was, now)
  }
}

// They're all characters, or all ligatures.
fn describe_glyphs(members: [Glyph]) -> Text {
  "{kind_of(members[0])}{if members.size > 1 { "s" } else { "" }} {spell_all(members)}"
}

fn describe_pairs(lefts: [Glyph], rights: [Glyph], was: Int, now: Int) -> Text {
  "spacing of {spell_all(lefts)} before {spell_all(rights)}: {was} → {now}"
}

fn kind_of(glyph: Glyph) -> Str {
  if glyphs.is_ligature(glyph) { "ligature" } else { "character" }
}

// Returns a heading with its items indented below it, after a blank line, or nothing if it has
// none.
pub fn section(heading: Str, items: [Text]) -> List<Text> {
  claim every item in items { item.is_empty() or result.has("  {item}") }

  if items.is_empty() { return [] }
  var lines: List<Text> = ["", heading]
  for item in items {
    lines.push(if item.is_empty() { "" } else { "  {item}" })
  }

  lines
}
