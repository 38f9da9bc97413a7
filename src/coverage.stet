// What the samples can't vouch for. "No break moved" says nothing of text that they don't contain.
import ./changes { Change }
import ./font { Font }
import ./glyphs { Glyph }
import ./samples { Sample }
import ./setter { Setter }

pub data Gaps {
  untried: List<Change>,   // These could move a break in existing text, but occur in no sample.
  stand_ins: List<Glyph>,  // These occur in a sample, but one of the fonts lacks them.
}

pub fn gaps(was: Font, now: Font, found: [Change], samples: [Sample]) -> Gaps {
  setter = Setter.new(now, was)
  var used = Set<Glyph>(), pairs = Set<(Glyph, Glyph)>()
  for sample in samples {
    for paragraph in sample.paragraphs {
      run = setter.shape_line(paragraph.words)
      used.extend(run)
      for at in 1..run.size { pairs.add((run[at - 1], run[at])) }
    }
  }

  untried = found.filter(change => match change {
    :spacing(left, right, _, _) => not pairs.has((left, right))
    :added(glyph) => was.has_characters(glyph) and not used.has(glyph)
    :units_per_em(_, _) | :removed(_) | :width(_, _, _) => false
  })

  Gaps { untried, stand_ins: used.keys().filter(glyph => setter.is_stand_in(glyph)).sorted() }
}
