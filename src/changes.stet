// How the measurements of two fonts differ.
import ./font { Font }
import ./glyphs { Glyph }
import ./kerning { PairFinder }

// Something that differs between two fonts. `between` lists those that `happened`. `coverage` also
// uses `spacing` for a new ligature's pairs, where `was` is the spacing that its letters had.
pub type Change =
  | units_per_em(was: Int, now: Int)
  | removed(Glyph)
  | added(Glyph)
  | width(Glyph, was: Int, now: Int)
  | spacing(left: Glyph, right: Glyph, was: Int, now: Int)

// What it means for a change to have happened. Spacing is judged by final values alone. The pairs
// of a glyph that's added or removed are part of that change, and don't count as changes too.
pub spec fn happened(change: Change, was: Font, now: Font) -> Bool {
  match change {
    :units_per_em(before, after) =>
      before == was.units_per_em and after == now.units_per_em and before != after
    :removed(glyph) => was.widths.has(glyph) and not now.widths.has(glyph)
    :added(glyph) => now.widths.has(glyph) and not was.widths.has(glyph)
    :width(glyph, before, after) =>
      has_width(was, glyph, before) and has_width(now, glyph, after) and before != after
    :spacing(left, right, before, after) => has_spacing(was, left, right, before)
      and has_spacing(now, left, right, after)
      and before != after
  }
}

spec fn has_width(font: Font, glyph: Glyph, units: Int) -> Bool {
  font.widths.get(glyph) is some(width) and width == units
}

spec fn has_spacing(font: Font, left: Glyph, right: Glyph, units: Int) -> Bool {
  font.widths.has(left) and font.widths.has(right) and font.kerning.between(left, right) == units
}

// The order of the list depends only on the glyphs, and not on how the tables are laid out.
pub fn between(was: Font, now: Font) -> List<Change> {
  claim every change: Change { result.has(change) == happened(change, was, now) }

  em_changes(was, now)
    + shipped_glyph_changes(was, now)
    + additions(was, now)
    + spacing_changes(was, now)
}

// However the spacing is grouped, the same final values make no change.
pub proof fn regrouping_is_no_change(was: Font, now: Font) {
  require was.units_per_em == now.units_per_em and was.widths == now.widths
  require every left: Glyph {
    every right: Glyph {
      was.kerning.between(left, right) == now.kerning.between(left, right)
    }
  }

  claim between(was, now).is_empty()

  if between(was, now).first() is some(change) { prove happened(change, was, now) }
}

pub data Counts { em_changed: Bool, removed: Int, widths: Int, added: Int, pairs: Int }

pub fn count(found: [Change]) -> Counts {
  Counts {
    em_changed: found.any(change => change is :units_per_em(_, _)),
    removed: found.count(change => change is :removed(_)),
    widths: found.count(change => change is :width(_, _, _)),
    added: found.count(change => change is :added(_)),
    pairs: found.count(change => change is :spacing(_, _, _, _)),
  }
}

fn em_changes(was: Font, now: Font) -> List<Change> {
  if was.units_per_em == now.units_per_em { return [] }
  [:units_per_em(was.units_per_em, now.units_per_em)]
}

fn shipped_glyph_changes(was: Font, now: Font) -> List<Change> {
  claim every change: Change {
    result.has(change) == (happened(change, was, now) and change is :removed(_) | :width(_, _, _))
  }

  shipped = was.widths.keys().sorted()
  var changes = List<Change>()
  for at, glyph in shipped {
    invariant every change: Change {
      changes.has(change)
        == (happened(change, was, now)
          and change is :removed(done) | :width(done, _, _)
          and shipped[..at].has(done))
    }

    if now.widths.get(glyph) is some(width) {
      if width != was.widths[glyph] { changes.push(:width(glyph, was.widths[glyph], width)) }
    } else {
      changes.push(:removed(glyph))
    }
  }

  changes
}

fn additions(was: Font, now: Font) -> List<Change> {
  claim every change: Change {
    result.has(change) == (happened(change, was, now) and change is :added(_))
  }

  now.widths.keys()
    .filter(glyph => not was.widths.has(glyph))
    .sorted()
    .map(glyph => Change.added(glyph))
}

fn spacing_changes(was: Font, now: Font) -> List<Change> {
  claim every change: Change {
    result.has(change) == (happened(change, was, now) and change is :spacing(_, _, _, _))
  }

  old_pairs = PairFinder.new(was.kerning)
  new_pairs = PairFinder.new(now.kerning)
  shipped = was.widths.keys().sorted()
  var changes = List<Change>()
  for at, left in shipped {
    invariant every change: Change {
      changes.has(change)
        == (happened(change, was, now)
          and change is :spacing(done, _, _, _)
          and shipped[..at].has(done))
    }

    if not now.widths.has(left) { continue }
    var partners = Set<Glyph>()
    old_pairs.add_partners(left, edit partners)
    new_pairs.add_partners(left, edit partners)
    changes.append(changed_pairs(was, now, left, partners.keys().sorted()))
  }

  changes
}

fn changed_pairs(was: Font, now: Font, left: Glyph, rights: [Glyph]) -> List<Change> {
  proved require was.widths.has(left) and now.widths.has(left)
  claim every change: Change {
    result.has(change) == respaced(change, was, now, left, rights)
  }

  var changes = List<Change>()
  for at, right in rights {
    invariant every change: Change {
      changes.has(change) == respaced(change, was, now, left, rights[..at])
    }

    before = was.kerning.between(left, right)
    after = now.kerning.between(left, right)
    if before != after and was.widths.has(right) and now.widths.has(right) {
      changes.push(:spacing(left, right, before, after))
    }
  }

  changes
}

spec fn respaced(change: Change, was: Font, now: Font, left: Glyph, rights: [Glyph]) -> Bool {
  happened(change, was, now)
    and change is :spacing(first, second, _, _)
    and first == left
    and rights.has(second)
}
