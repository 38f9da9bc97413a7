// Decides what kind of release a build would be.
import json { Json }
import ./changes { Change, Counts }
import ./coverage { Gaps }
import ./font { Font }
import ./glyphs { Glyph }
import ./moves { Reflow }
import ./samples { Sample }
import ./setter { Setter }

pub table Verdict | description: Str {
  fix             | "a fix"
  addition        | "an addition"
  breaking        | "a breaking change"
}

pub Verdict is Json

pub data Release { version: Text, font: Font }
pub Release is Json

pub data MovedSample { label: Text, reflows: List<Reflow> }

// What the build means for a customer who has one release.
pub data Comparison { version: Text, verdict: Verdict, counts: Counts, moved: List<MovedSample> }

// A glyph that the latest release lacks, and that's back with another width than it last had.
pub data Comeback { glyph: Glyph, version: Text, was: Int, now: Int }

// Only the changes since the latest release are kept, since each list can be as large as a font.
pub data Review {
  verdict: Verdict,
  changes: List<Change>,
  comebacks: List<Comeback>,
  gaps: Gaps,
  latest: Comparison,
  earlier: List<Comparison>,  // The newest comes first.
}

// `releases` are in the order that they were shipped.
pub fn review(releases: [Release], font: Font, samples: [Sample]) -> Review {
  require releases.size > 0

  last = releases.size - 1
  since_latest = changes.between(releases[last].font, font)
  latest = compare(releases[last], font, since_latest, samples)
  comebacks = find_comebacks(releases, font)
  Review {
    verdict: if comebacks.is_empty() { latest.verdict } else { :breaking },
    comebacks,
    gaps: coverage.gaps(releases[last].font, font, since_latest, samples),
    changes: since_latest,
    latest,
    earlier: compare_each(releases[..last], font, samples),
  }
}

fn compare_each(releases: [Release], font: Font, samples: [Sample]) -> List<Comparison> {
  var comparisons = List<Comparison>()
  for release in reverse releases {
    comparisons.push(compare(release, font, changes.between(release.font, font), samples))
  }

  comparisons
}

fn compare(release: Release, font: Font, found: [Change], samples: [Sample]) -> Comparison {
  moved = moved_samples(release.font, font, samples)
  Comparison {
    version: release.version,
    verdict: classify(found, not moved.is_empty()),
    counts: changes.count(found),
    moved,
  }
}

fn moved_samples(was: Font, now: Font, samples: [Sample]) -> List<MovedSample> {
  old_setter = Setter.new(was, now)
  new_setter = Setter.new(now, was)
  var moved = List<MovedSample>()
  for sample in samples {
    reflows = moves.find(old_setter, new_setter, sample)
    if not reflows.is_empty() { moved.push(MovedSample { label: sample.label(), reflows }) }
  }

  moved
}

fn classify(found: [Change], has_moved: Bool) -> Verdict {
  if has_moved or found.any(is_always_breaking) { return :breaking }
  if found.any(change => change is :added(_)) { :addition } else { :fix }
}

pub fn is_always_breaking(change: Change) -> Bool {
  match change {
    :units_per_em(_, _) | :removed(_) | :width(_, _, _) => true
    :added(_) | :spacing(_, _, _, _) => false
  }
}

fn find_comebacks(releases: [Release], font: Font) -> List<Comeback> {
  var comebacks = List<Comeback>()
  for glyph in font.widths.keys().sorted() {
    at = releases.find_last_where(release => release.font.widths.has(glyph)) else continue
    (was, now) = (releases[at].font.widths[glyph], font.widths[glyph])
    if at < releases.size - 1 and was != now {
      comebacks.push(Comeback { glyph, version: releases[at].version, was, now })
    }
  }

  comebacks
}
