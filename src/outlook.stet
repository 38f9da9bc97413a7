// What the release notes may promise about line breaks, for any text and not just the samples.
part proofs/outlook

import ./changes { Change }
import ./font { Font }
import ./glyphs { Glyph }
import ./moves
import ./samples { Sample }
import ./typesetting { Page }
import ./verdicts { Review }

pub type Outlook = may_reflow | keeps_all_text | keeps_old_text | keeps_samples

pub fn of(review: Review) -> Outlook {
  claim (result is :may_reflow) == (review.verdict is :breaking)

  if review.verdict is :breaking { return :may_reflow }
  if review.changes.is_empty() { return :keeps_all_text }
  if review.changes.all(is_new_character) { :keeps_old_text } else { :keeps_samples }
}

fn is_new_character(change: Change) -> Bool {
  change is :added(glyph) and not glyphs.is_ligature(glyph)
}

spec fn uses_only(font: Font, document: Sample) -> Bool {
  font.widths.has(glyphs.space) and every paragraph in document.paragraphs {
    every word in paragraph.words { typesetting.can_write(font, word) }
  }
}

spec fn is_promised(outlook: Outlook, was: Font, document: Sample) -> Bool {
  outlook is :keeps_all_text or (outlook is :keeps_old_text and uses_only(was, document))
}

// The document is any text, at any size and in any column. It's set in each font alone, as a
// customer would set it. What this requires of the review is a claim of `verdicts.review`.
pub proof fn promises_hold(review: Review, was: Font, now: Font, document: Sample) {
  require every change: Change {
    review.changes.has(change) == changes.happened(change, was, now)
  }

  require is_promised(of(review), was, document)
  claim every paragraph in document.paragraphs {
    moves.page_of(was, was, document, paragraph.words).breaks(0)
      == moves.page_of(now, now, document, paragraph.words).breaks(0)
  } by {
    only_characters_are_added(was, now, review.changes)
    paragraph_alike(was, now, document, paragraph.words)
  }
}
