// Drafts the entry that `ship` saves in the archive.
import ./archive { Entry }
import ./build { Build }
import ./release { Release }
import ./release_notes { Tolerance }
import ./verdicts

pub fn draft_entry(releases: [Release], candidate: Build, tolerance: Tolerance) -> Entry {
  claim is_entry_for(result, releases, candidate, tolerance)
  claim result.verdict is :breaking or is_compatible(releases, result.release)

  name = candidate.name
  release = Release { version: candidate.version, font: candidate.font, samples: candidate.samples }
  if releases.is_empty() {
    return Entry {
      name,
      verdict: :addition,
      notes: release_notes.draft_first(candidate.title(), candidate.font),
      release,
    }
  }

  review = verdicts.review(releases, candidate.font, candidate.samples)
  Entry {
    name,
    verdict: review.verdict,
    notes: release_notes.draft(candidate.title(), review, tolerance),
    release,
  }
}

// It has the build as it is, the verdict that it's due, and notes with every notable pair.
pub spec fn is_entry_for(
  entry: Entry,
  shipped: [Release],
  candidate: Build,
  tolerance: Tolerance,
) -> Bool {
  entry.name == candidate.name
    and entry.release.version == candidate.version
    and identical(entry.release.font, candidate.font)
    and entry.release.samples == candidate.samples
    and entry.verdict == verdicts.due_verdict(shipped, candidate.font, candidate.samples)
    and release_notes.lists_notable_pairs(entry.notes, shipped, candidate.font, tolerance)
}

// It has every glyph of the latest release, at the same width and in the same em.
pub spec fn is_compatible(shipped: [Release], next: Release) -> Bool {
  latest = shipped.last() else return true
  verdicts.keeps_widths(latest.font, next.font)
}
