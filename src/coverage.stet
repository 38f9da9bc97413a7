// What the samples can't vouch for. "No break moved" says nothing of text that they don't contain.
import ./changes { Change }
import ./font { Font }
import ./glyphs { Glyph }
import ./kerning { PairFinder }
import ./samples { Sample }
import ./setter { Setter }

// Returns the changes that could move a break in existing text, but occur in no sample.
pub fn untried(was: Font, now: Font, found: [Change], samples: [Sample]) -> List<Change> {
  setter = Setter.new(now, was)
  var used = Set<Glyph>(), pairs = Set<(Glyph, Glyph)>()
  for sample in samples {
    for paragraph in sample.paragraphs {
      run = setter.shape_line(paragraph.words)
      used.extend(run)
      for at in 1..run.size { pairs.add((run[at - 1], run[at])) }
    }
  }

  var missed = respaced_by_joining(was, now)
  missed.extend(found)
  missed.retain(change => match change {
    :spacing(left, right, _, _) => not pairs.has((left, right))
    :added(glyph) => was.has_characters(glyph) and not used.has(glyph)
    :units_per_em(_, _) | :removed(_) | :width(_, _, _) => false
  })

  // A new ligature's pairs take their places among the others.
  missed.sort_by(change => match change {
    :spacing(left, right, _, _) => (left[..], right[..])
    else => ("", "")
  })

  missed
}

// A new ligature of old characters takes the place of other glyphs, and of their spacing. Returns
// the pairs in which it's spaced otherwise than they were, beside a glyph that both fonts have.
fn respaced_by_joining(was: Font, now: Font) -> List<Change> {
  setter = Setter.new(was, was)
  var old_runs = Map<Glyph, List<Glyph>>(), by_first = Map<Glyph, List<Glyph>>()
  for ligature, _ in now.widths {
    if was.widths.has(ligature) or not was.has_characters(ligature) { continue }
    run = setter.shape(ligature)
    by_first.get_or_insert(run[0], []).push(ligature)
    old_runs[ligature] = run
  }

  if old_runs.is_empty() { return [] }
  (old_pairs, new_pairs) = (PairFinder.new(was.kerning), PairFinder.new(now.kerning))
  var respaced = List<Change>()
  for left, _ in now.widths {
    is_left_new = old_runs.has(left)
    if not (is_left_new or was.widths.has(left)) { continue }
    ended = old_runs.get(left)?.last() else left
    var partners = Set<Glyph>()
    old_pairs.add_partners(ended, edit partners)
    for partner in partners.keys() {
      if by_first.get(partner) is some(ligatures) { partners.extend(ligatures) }
    }

    new_pairs.add_partners(left, edit partners)
    for right in partners {
      is_kept = was.widths.has(right) and now.widths.has(right)
      if not (if is_left_new { is_kept } else { old_runs.has(right) }) { continue }
      began = old_runs.get(right)?.first() else right
      (before, after) = (was.kerning.between(ended, began), now.kerning.between(left, right))
      if before != after { respaced.push(:spacing(left, right, before, after)) }
    }
  }

  respaced
}

// Returns the characters that occur in a sample, but that one of the fonts lacks.
pub fn stand_ins(was: Font, now: Font, samples: [Sample]) -> List<Glyph> {
  var used = Set<Char>()
  for sample in samples {
    for paragraph in sample.paragraphs { used.extend(paragraph.words.join(" ").char_list()) }
  }

  setter = Setter.new(now, was)
  used.map(character => "{character}").filter(glyph => setter.is_stand_in(glyph)).sorted()
}
