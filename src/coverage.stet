// What the samples can't vouch for. "No break moved" says nothing of text that they don't contain.
import ./changes { Change }
import ./font { Font }
import ./glyphs { Glyph }
import ./samples { Sample }
import ./setter { Setter }

// Returns the changes that could move a break in existing text, but occur in no sample.
pub fn untried(was: Font, now: Font, found: [Change], samples: [Sample]) -> List<Change> {
  setter = Setter.new(now, was)
  var used = Set<Glyph>(), pairs = Set<(Glyph, Glyph)>()
  for sample in samples {
    for paragraph in sample.paragraphs {
      run = setter.shape_line(paragraph.words)
      used.extend(run)
      for at in 1..run.size { pairs.add((run[at - 1], run[at])) }
    }
  }

  found.filter(change => match change {
    :spacing(left, right, _, _) => not pairs.has((left, right))
    :added(glyph) => was.has_characters(glyph) and not used.has(glyph)
    :units_per_em(_, _) | :removed(_) | :width(_, _, _) => false
  })
}

// Returns the characters that occur in a sample, but that one of the fonts lacks.
pub fn stand_ins(was: Font, now: Font, samples: [Sample]) -> List<Glyph> {
  var used = Set<Char>()
  for sample in samples {
    for paragraph in sample.paragraphs { used.extend(paragraph.words.join(" ").char_list()) }
  }

  setter = Setter.new(now, was)
  used.map(character => "{character}").filter(glyph => setter.is_stand_in(glyph)).sorted()
}
