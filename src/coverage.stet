// What the samples can't vouch for. "No break moved" says nothing of text that they don't contain.
import ./changes { Change }
import ./font { Font }
import ./glyphs { Glyph }
import ./kerning { PairFinder }
import ./samples { Sample }
import ./setter { Setter }

// Returns the changes that could move a break in existing text, but occur in no sample. They're
// some of those that were `found`, and some pairs of new ligatures, which `found` never has.
pub fn untried(was: Font, now: Font, found: [Change], samples: [Sample]) -> List<Change> {
  setter = Setter.new(now, was)
  var used = Set<Glyph>(), pairs = Set<(Glyph, Glyph)>()
  for sample in samples {
    for paragraph in sample.paragraphs {
      run = setter.shape_line(paragraph.words)
      used.extend(run)
      for at in 1..run.size { pairs.add((run[at - 1], run[at])) }
    }
  }

  var candidates = respaced_by_joining(was, now)
  candidates.extend(found)
  candidates.retain(change => match change {
    :spacing(left, right, _, _) => not pairs.has((left, right))
    :added(glyph) => was.has_characters(glyph) and not used.has(glyph)
    :units_per_em(_, _) | :removed(_) | :width(_, _, _) => false
  })

  candidates.sort_by(change => place_in_list(change))
  candidates
}

// Pairs go by their glyphs, so that a new ligature's take their places among the others. The new
// ligatures themselves are already in order, so they share a key that puts them before any pair.
fn place_in_list(change: Change) -> (Str, Str) {
  if change is :spacing(left, right, _, _) { (left[..], right[..]) } else { ("", "") }
}

// The glyphs that began and ended a new ligature's letters, when the old font set them alone.
data Letters { began: Glyph, ended: Glyph }

// A new ligature of old characters takes the place of other glyphs, and of their spacing. Returns
// the pairs in which it's spaced otherwise than they were, beside a glyph that both fonts have.
//
// Two spacings can only differ if one isn't 0, and `add_partners` is proved to find every pair
// whose spacing isn't. So it's enough to try the partners that either font gives.
fn respaced_by_joining(was: Font, now: Font) -> List<Change> {
  joined = newly_joined(was, now)
  if joined.is_empty() { return [] }
  var respaced = List<Change>()
  add_with_ligature_on_left(was, now, joined, edit respaced)
  add_with_ligature_on_right(was, now, joined, edit respaced)
  respaced
}

fn newly_joined(was: Font, now: Font) -> Map<Glyph, Letters> {
  setter = Setter.new(was, was)
  var joined = Map<Glyph, Letters>()
  for ligature, _ in now.widths {
    if was.widths.has(ligature) or not was.has_characters(ligature) { continue }
    run = setter.shape(ligature)
    joined[ligature] = Letters { began: run[0], ended: run[run.size - 1] }
  }

  joined
}

fn add_with_ligature_on_left(
  was: Font,
  now: Font,
  joined: Map<Glyph, Letters>,
  edit respaced: List<Change>,
) {
  (old_pairs, new_pairs) = (PairFinder.new(was.kerning), PairFinder.new(now.kerning))
  for ligature, letters in joined {
    var partners = Set<Glyph>()
    old_pairs.add_partners(letters.ended, edit partners)
    new_pairs.add_partners(ligature, edit partners)
    for right in partners {
      if not (was.widths.has(right) and now.widths.has(right)) { continue }
      before = was.kerning.between(letters.ended, right)
      after = now.kerning.between(ligature, right)
      if before != after { respaced.push(:spacing(ligature, right, before, after)) }
    }
  }
}

fn add_with_ligature_on_right(
  was: Font,
  now: Font,
  joined: Map<Glyph, Letters>,
  edit respaced: List<Change>,
) {
  (old_pairs, new_pairs) = (PairFinder.new(was.kerning), PairFinder.new(now.kerning))
  var by_beginning = Map<Glyph, List<Glyph>>()
  for ligature, letters in joined { by_beginning.get_or_insert(letters.began, []).push(ligature) }
  for left, _ in now.widths {
    if not was.widths.has(left) { continue }
    var partners = Set<Glyph>()
    old_pairs.add_partners(left, edit partners)

    // An old partner stands for each ligature whose letters began with it.
    for partner in partners.keys() {
      if by_beginning.get(partner) is some(ligatures) { partners.extend(ligatures) }
    }

    new_pairs.add_partners(left, edit partners)
    for right in partners {
      letters = joined.get(right) else continue
      before = was.kerning.between(left, letters.began)
      after = now.kerning.between(left, right)
      if before != after { respaced.push(:spacing(left, right, before, after)) }
    }
  }
}

// Returns the characters that occur in a sample, but that one of the fonts lacks.
pub fn stand_ins(was: Font, now: Font, samples: [Sample]) -> List<Glyph> {
  var used = Set<Char>()
  for sample in samples {
    for paragraph in sample.paragraphs { used.extend(paragraph.words.join(" ").char_list()) }
  }

  setter = Setter.new(now, was)
  used.map(character => "{character}").filter(glyph => setter.is_stand_in(glyph)).sorted()
}
