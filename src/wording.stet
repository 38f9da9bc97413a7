// Puts changes into words.
import ./changes { Change }
import ./glyphs { Glyph, spell, spell_all }
import ./verdicts { Comeback }

pub fn describe(change: Change) -> Text {
  match change {
    :units_per_em(was, now) => "units per em: {was} → {now}"
    :removed(glyph) => "removed {kind_of(glyph)} {spell(glyph)}"
    :added(glyph) => "new {kind_of(glyph)} {spell(glyph)}"
    :width(glyph, was, now) => "width of {spell(glyph)}: {was} → {now}"
    :spacing(left, right, was, now) => describe_pairs([left], [right], was, now)
  }
}

pub fn describe_comeback(comeback: Comeback) -> Text {
  Comeback { glyph, version, was, now } = comeback
  "width of {spell(glyph)}, last shipped in {version}: {was} → {now}"
}

// Gives glyphs that were added or removed together one line, and likewise pairs that changed alike.
pub fn describe_all(found: [Change]) -> List<Text> {
  var lines = List<Text>(), listed = Map<Text, List<Glyph>>()
  var rights = Map<(Glyph, Int, Int), List<Glyph>>()
  for change in found {
    match change {
      :units_per_em(_, _) | :width(_, _, _) => lines.push(describe(change))
      :removed(glyph) => listed.get_or_insert("removed {kind_of(glyph)}", []).push(glyph)
      :added(glyph) => listed.get_or_insert("new {kind_of(glyph)}", []).push(glyph)
      :spacing(left, right, was, now) => rights.get_or_insert((left, was, now), []).push(right)
    }
  }

  for heading, members in listed {
    lines.push("{heading}{if members.size > 1 { "s" } else { "" }} {spell_all(members)}")
  }

  var lefts = Map<(List<Glyph>, Int, Int), List<Glyph>>()
  for (left, was, now), members in rights {
    lefts.get_or_insert((members, was, now), []).push(left)
  }

  for (after, was, now), before in lefts { lines.push(describe_pairs(before, after, was, now)) }
  lines
}

fn describe_pairs(lefts: [Glyph], rights: [Glyph], was: Int, now: Int) -> Text {
  "spacing of {spell_all(lefts)} before {spell_all(rights)}: {was} → {now}"
}

fn kind_of(glyph: Glyph) -> Str {
  if glyphs.is_ligature(glyph) { "ligature" } else { "character" }
}

// Returns a heading with its items indented below it, after a blank line, or nothing if it has
// none.
pub fn section(heading: Str, items: [Text]) -> List<Text> {
  if items.is_empty() { return [] }
  var lines: List<Text> = ["", heading]
  for item in items {
    lines.push(if item.is_empty() { "" } else { "  {item}" })
  }

  lines
}
