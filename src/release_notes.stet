// Drafts release notes for customers. They promise no more than the review has shown.
import ./changes { Change }
import ./font { Font }
import ./glyphs
import ./outlook { Outlook }
import ./release { Release }
import ./samples { Sample }
import ./verdicts { Review }
import ./wording { section }

// The notes leave out a pair that's respaced by at most this many font units, either way.
pub type Tolerance = Int where 0 <= it <= 65_535

pub fn draft_first(title: Str, font: Font) -> List<Text> {
  ligatures = font.widths.count((glyph, _) => glyphs.is_ligature(glyph))
  characters = font.widths.size - ligatures
  [
    "{title}: the first release",
    "",
    "It has {characters.with_noun("character")} and {ligatures.with_noun("ligature")}.",
  ]
}

// If the change respaces a pair by more than the tolerance, a line of the notes gives it.
spec fn lists_if_notable(notes: [Text], change: Change, tolerance: Tolerance) -> Bool {
  :spacing(_, _, was, now) = change else return true
  was - tolerance <= now <= was + tolerance
    or any line: Text { wording.tells_of(line, change) and notes.has("  {line}") }
}

// Each pair that differs from the latest release by more than the tolerance is in the notes.
pub spec fn lists_notable_pairs(
  notes: [Text],
  shipped: [Release],
  font: Font,
  tolerance: Tolerance,
) -> Bool {
  latest = shipped.last() else return true
  every change: Change {
    if changes.happened(change, latest.font, font) { lists_if_notable(notes, change, tolerance) }
  }
}

// The tolerance only shortens the list of pairs. Even one unit can move a line break, so the
// verdict, the promise and the warning take every change into account.
pub fn draft(title: Str, review: Review, tolerance: Tolerance) -> List<Text> {
  claim result.get(2) == describe_outlook(outlook.of(review), review.latest.version)
  claim warned_versions(review).is_empty() or result.has(warning(review))
  claim every change in review.changes { lists_if_notable(result, change, tolerance) }

  var lines: List<Text> = [
    "{title}: {review.verdict.description}",
    "",
    describe_outlook(outlook.of(review), review.latest.version),
  ]
  if not warned_versions(review).is_empty() { lines.push(warning(review)) }
  breaking = describe_where(review.changes, verdicts.is_always_breaking)
  lines += section("Breaking", breaking + review.comebacks.map(wording.describe_comeback))
  lines += section("Added", describe_where(review.changes, change => change is :added(_)))
  lines += section(
    "Spacing",
    describe_where(review.changes, change => is_notable_respacing(change, tolerance)),
  )
  lines
}

fn is_notable_respacing(change: Change, tolerance: Tolerance) -> Bool {
  change is :spacing(_, _, was, now) and (now - was).abs() > tolerance
}

fn describe_outlook(prospect: Outlook, version: Str) -> Text {
  match prospect {
    :may_reflow =>
      "Documents set in {version} may reflow. Check their line breaks after you update."
    :keeps_all_text =>
      "No measurement has changed, so documents set in {version} keep their line breaks."
    :keeps_old_text =>
      "Documents set in {version} keep their line breaks if they use only its characters."
    :keeps_samples => "No width has changed since {version} and no sample reflows, but a tight line elsewhere could."
  }
}

fn warning(review: Review) -> Text {
  also = if review.verdict is :breaking { "also " } else { "" }
  "Documents may {also}reflow if you're updating from {warned_versions(review).join(", ")}."
}

fn warned_versions(review: Review) -> List<Text> {
  claim every version: Text {
    result.has(version)
      == any each in review.earlier { each.version == version and each.verdict is :breaking }
  }

  review.earlier
    .filter(comparison => comparison.verdict is :breaking)
    .map(comparison => comparison.version)
}

// Customers who skipped a release are warned if, and only if, the build is breaking for theirs.
pub proof fn the_right_customers_are_warned(
  review: Review,
  releases: [Release],
  font: Font,
  samples: [Sample],
) {
  require verdicts.judges_each_release(review, releases, font, samples)

  spec skipped = releases[..releases.size - 1]
  claim every version: Text {
    warned_versions(review).has(version) == any release in skipped {
      release.version == version and verdicts.verdict_from(release.font, font, samples) is :breaking
    }
  }
}

fn describe_where(found: [Change], is_wanted: fn(Change) -> Bool) -> List<Text> {
  wording.describe_all(found.filter(is_wanted))
}
