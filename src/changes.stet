// How the measurements of two fonts differ.
import ./font { Font }
import ./glyphs { Glyph }
import ./kerning { PairFinder }

// The pairs of a glyph that's added or removed are part of that change, and aren't listed.
pub type Change =
  | units_per_em(was: Int, now: Int)
  | removed(Glyph)
  | added(Glyph)
  | width(Glyph, was: Int, now: Int)
  | spacing(left: Glyph, right: Glyph, was: Int, now: Int)

// The order of the list depends only on the glyphs, and not on how the tables are laid out.
pub fn between(was: Font, now: Font) -> List<Change> {
  glyph_changes(was, now) + spacing_changes(was, now)
}

pub data Counts { em_changed: Bool, removed: Int, widths: Int, added: Int, pairs: Int }

pub fn count(found: [Change]) -> Counts {
  Counts {
    em_changed: found.any(change => change is :units_per_em(_, _)),
    removed: found.count(change => change is :removed(_)),
    widths: found.count(change => change is :width(_, _, _)),
    added: found.count(change => change is :added(_)),
    pairs: found.count(change => change is :spacing(_, _, _, _)),
  }
}

fn glyph_changes(was: Font, now: Font) -> List<Change> {
  var changes = List<Change>()
  if was.units_per_em != now.units_per_em {
    changes.push(:units_per_em(was.units_per_em, now.units_per_em))
  }

  for glyph in was.widths.keys().sorted() {
    if now.widths.get(glyph) is some(width) {
      if width != was.widths[glyph] { changes.push(:width(glyph, was.widths[glyph], width)) }
    } else {
      changes.push(:removed(glyph))
    }
  }

  for glyph in now.widths.keys().sorted() {
    if not was.widths.has(glyph) { changes.push(:added(glyph)) }
  }

  changes
}

fn spacing_changes(was: Font, now: Font) -> List<Change> {
  old_pairs = PairFinder.new(was.kerning)
  new_pairs = PairFinder.new(now.kerning)
  var changes = List<Change>()
  for left in was.widths.keys().sorted() {
    if not now.widths.has(left) { continue }
    var partners = Set<Glyph>()
    old_pairs.add_partners(left, edit partners)
    new_pairs.add_partners(left, edit partners)
    changes.append(changed_pairs(was, now, left, partners))
  }

  changes
}

fn changed_pairs(was: Font, now: Font, left: Glyph, partners: Set<Glyph>) -> List<Change> {
  var changes = List<Change>()
  for right in partners.keys().sorted() {
    before = was.kerning.between(left, right)
    after = now.kerning.between(left, right)
    if before != after and was.widths.has(right) and now.widths.has(right) {
      changes.push(:spacing(left, right, before, after))
    }
  }

  changes
}
