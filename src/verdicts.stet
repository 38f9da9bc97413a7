// Decides what kind of release a build would be.
part proofs/verdicts

import json { Json }
import ./changes { Change, Counts }
import ./coverage
import ./font { Font }
import ./gathering
import ./glyphs { Glyph }
import ./moves { Reflow }
import ./ranges { Summary }
import ./release { Release }
import ./samples { Sample, Setting }
import ./setter { Setter }

pub table Verdict | description: Str {
  fix             | "a fix"
  addition        | "an addition"
  breaking        | "a breaking change"
}

pub Verdict is Json

// A range has a summary, and then the label and the reflows are its narrowest moving column's.
pub data MovedSample { summary: Summary?, label: Text, reflows: List<Reflow> }

// What the build means for a customer who has one release.
pub data Comparison {
  version: Text,
  verdict: Verdict,
  counts: Counts,
  moved: List<MovedSample>,
  stand_ins: List<Glyph>,
}

// A glyph that the latest release lacks, and that's back with another width than it last had.
pub data Comeback { glyph: Glyph, version: Text, was: Int, now: Int }

// Only the changes since the latest release are kept, since each list can be as large as a font.
pub data Review {
  verdict: Verdict,
  samples: List<Sample>,  // These were set: the build's, and then the saved ones.
  changes: List<Change>,
  comebacks: List<Comeback>,
  latest: Comparison,
  earlier: List<Comparison>,  // The newest comes first.
}

// `releases` are in the order that they were shipped, and `own` are the build's samples.
pub fn review(releases: [Release], font: Font, own: [Sample]) -> Review {
  require releases.size > 0

  spec newest = releases[releases.size - 1].font
  claim every change: Change {
    result.changes.has(change) == changes.happened(change, newest, font)
  }

  // Removing or resizing a glyph is breaking, whatever the samples do.
  claim (result.verdict is not :breaking)
    == (keeps_widths(newest, font)
      and keeps_breaks(newest, font, gathering.all_samples(releases, own))
      and every glyph, width in font.widths { is_back_as_it_was(releases, glyph, width) })
  claim if result.verdict is not :breaking {
    (result.verdict is :fix) == adds_nothing(newest, font)
  }

  claim result.verdict == due_verdict(releases, font, own)
  claim result.samples == gathering.gather(releases, own)
  claim judges_each_release(result, releases, font, gathering.gather(releases, own))
  claim hides_no_reflow(result, releases, font)

  samples = gathering.gather(releases, own)
  proof gathering_keeps_verdicts(releases, font, own)
  last = releases.size - 1
  since_latest = changes.between(releases[last].font, font)
  latest = compare(releases[last], font, since_latest, samples)
  comebacks = find_comebacks(releases, font)
  Review {
    verdict: if comebacks.is_empty() { latest.verdict } else { :breaking },
    comebacks,
    changes: since_latest,
    latest,
    earlier: compare_each(releases[..last], font, samples),
    samples,
  }
}

fn compare_each(releases: [Release], font: Font, samples: [Sample]) -> List<Comparison> {
  claim result.size == releases.size
  claim every at, comparison in result {
    is_about(comparison, releases[releases.size - 1 - at], font, samples)
  }

  var comparisons = List<Comparison>()
  for release in reverse releases {
    comparisons.push(compare(release, font, changes.between(release.font, font), samples))
  }

  comparisons
}

fn compare(release: Release, font: Font, found: [Change], samples: [Sample]) -> Comparison {
  proved require every change: Change {
    found.has(change) == changes.happened(change, release.font, font)
  }

  claim is_about(result, release, font, samples)

  proof breaking_changes_are_found(release.font, font, found)
  proof additions_are_found(release.font, font, found)
  moved = moved_samples(release.font, font, samples)
  Comparison {
    version: release.version,
    verdict: classify(found, not moved.is_empty()),
    counts: changes.count(found),
    moved,
    stand_ins: coverage.stand_ins(release.font, font, samples),
  }
}

fn moved_samples(was: Font, now: Font, samples: [Sample]) -> List<MovedSample> {
  claim result.is_empty() == keeps_breaks(was, now, samples)
  claim traces_samples(result, was, now, samples)

  old_setter = Setter.new(was, now)
  new_setter = Setter.new(now, was)
  var moved = List<MovedSample>()
  for sample in samples {
    if moved_sample(old_setter, new_setter, sample) is some(listed) { moved.push(listed) }
  }

  moved
}

fn moved_sample(was: Setter, now: Setter, sample: Sample) -> MovedSample? {
  proved require was.is_paired_with(now)
  claim (result is none) == ranges.keeps_every_column(was.font, now.font, sample)
  claim if result is some(listed) { is_listing_of(listed, was.font, now.font, sample) }

  if not sample.is_range() {
    prove ranges.moves_in(was.font, now.font, sample, sample.column.amount.units)
      == not moves.sets_alike(was.font, now.font, sample)
    reflows = moves.find(was, now, sample)
    if reflows.is_empty() { return none }
    return MovedSample { summary: none, label: sample.label(), reflows }
  }

  summary = try ranges.summarize(was, now, sample)
  narrowest = sample.alone(summary.moving.stretches[0].first)
  MovedSample { summary, label: narrowest.label(), reflows: moves.find(was, now, narrowest) }
}

fn classify(found: [Change], has_moved: Bool) -> Verdict {
  if has_moved or found.any(is_always_breaking) { return :breaking }
  if found.any(change => change is :added(_)) { :addition } else { :fix }
}

pub fn is_always_breaking(change: Change) -> Bool {
  match change {
    :units_per_em(_, _) | :removed(_) | :width(_, _, _) => true
    :added(_) | :spacing(_, _, _, _) => false
  }
}

fn find_comebacks(releases: [Release], font: Font) -> List<Comeback> {
  claim result.is_empty()
    == every glyph, width in font.widths { is_back_as_it_was(releases, glyph, width) }

  font.widths.keys().sorted().filter_map(glyph => comeback(releases, glyph, font.widths[glyph]))
}

fn comeback(releases: [Release], glyph: Glyph, now: Int) -> Comeback? {
  claim (result is none) == is_back_as_it_was(releases, glyph, now)

  at = try releases.find_last_where(release => release.font.widths.has(glyph))
  was = releases[at].font.widths[glyph]
  if at == releases.size - 1 or was == now { return none }
  Comeback { glyph, version: releases[at].version, was, now }
}

// The rest defines the terms that the claims use. None of it runs.

pub spec fn keeps_widths(was: Font, now: Font) -> Bool {
  was.units_per_em == now.units_per_em
    and every glyph, width in was.widths { now.widths.get(glyph) == width }
}

pub spec fn adds_nothing(was: Font, now: Font) -> Bool {
  every glyph, _ in now.widths { was.widths.has(glyph) }
}

spec fn keeps_breaks(was: Font, now: Font, samples: [Sample]) -> Bool {
  every sample in samples { ranges.keeps_every_column(was, now, sample) }
}

// If the latest release lacks the glyph, it's as wide as in the last one that had it.
spec fn is_back_as_it_was(releases: [Release], glyph: Glyph, width: Int) -> Bool {
  every at in 0..releases.size - 1 {
    if is_last_with(releases, at, glyph) {
      releases[at].font.widths.get(glyph) is some(last) and last == width
    }
  }
}

spec fn is_last_with(releases: [Release], at: Int, glyph: Glyph) -> Bool {
  0 <= at < releases.size
    and releases[at].font.widths.has(glyph)
    and every later in at + 1..releases.size { not releases[later].font.widths.has(glyph) }
}

// What the build is to a customer who has `was`.
pub spec fn verdict_from(was: Font, now: Font, samples: [Sample]) -> Verdict {
  opaque
  if not (keeps_widths(was, now) and keeps_breaks(was, now, samples)) { return :breaking }
  if adds_nothing(was, now) { :fix } else { :addition }
}

// What the build is to the foundry. A first release is an addition.
pub spec fn due_verdict(releases: [Release], font: Font, own: [Sample]) -> Verdict {
  newest = releases.last() else return :addition
  if not every glyph, width in font.widths { is_back_as_it_was(releases, glyph, width) } {
    return :breaking
  }

  verdict_from(newest.font, font, gathering.all_samples(releases, own))
}

pub spec fn is_about(
  comparison: Comparison,
  release: Release,
  font: Font,
  samples: [Sample],
) -> Bool {
  comparison.version == release.version
    and comparison.verdict == verdict_from(release.font, font, samples)
    and traces_samples(comparison.moved, release.font, font, samples)
}

// The samples that break differently are listed, in order, and each is traced.
spec fn traces_samples(moved: [MovedSample], was: Font, now: Font, samples: [Sample]) -> Bool {
  opaque
  reflowed = samples.filter(sample => not ranges.keeps_every_column(was, now, sample))
  moved.size == reflowed.size
    and every at, listed in moved { is_listing_of(listed, was, now, reflowed[at]) }
}

// A range is summed up, and traced in the narrowest column that moves.
spec fn is_listing_of(listed: MovedSample, was: Font, now: Font, sample: Sample) -> Bool {
  opaque
  if not sample.is_range() {
    return listed.summary is none and moves.traces_sample(listed.reflows, was, now, sample)
  }

  summary = listed.summary else return false
  narrowest = summary.moving.stretches.first()?.first else return false
  ranges.is_summary_of(summary, was, now, sample)
    and ranges.moves_in(was, now, sample, narrowest)
    and (every column in 1..narrowest { not ranges.moves_in(was, now, sample, column) })
    and moves.traces_sample(listed.reflows, was, now, sample.alone(narrowest))
}

// Every release gets a verdict and traces of its own, by the same rules and under its own version.
pub spec fn judges_each_release(
  review: Review,
  releases: [Release],
  font: Font,
  samples: [Sample],
) -> Bool {
  review.earlier.size == releases.size - 1
    and is_about(review.latest, releases[releases.size - 1], font, samples)
    and every at, comparison in review.earlier {
      is_about(comparison, releases[releases.size - 2 - at], font, samples)
    }
}

// The build is breaking from a release in which any paragraph that was ever shipped breaks
// differently, whatever its own samples are.
spec fn hides_no_reflow(review: Review, releases: [Release], font: Font) -> Bool {
  every at, release in releases {
    if any shipped in releases {
      shipped.samples is some(saved) and not keeps_breaks(release.font, font, saved)
    } {
      if at == releases.size - 1 {
        review.verdict is :breaking
      } else {
        review.earlier.get(releases.size - 2 - at)?.verdict == :breaking
      }
    }
  }
}
