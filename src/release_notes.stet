// Drafts release notes for customers. They promise no more than the review has shown.
import ./changes { Change }
import ./font { Font }
import ./glyphs
import ./verdicts { Review }
import ./wording { section }

pub fn draft_first(title: Str, font: Font) -> List<Text> {
  ligatures = font.widths.count((glyph, _) => glyphs.is_ligature(glyph))
  characters = font.widths.size - ligatures
  [
    "{title}: the first release",
    "",
    "It has {characters.with_noun("character")} and {ligatures.with_noun("ligature")}.",
  ]
}

pub fn draft(title: Str, review: Review) -> List<Text> {
  var lines: List<Text> = ["{title}: {review.verdict.description}", "", outlook(review)]
  reflowing = review.earlier.filter(comparison => comparison.verdict is :breaking)
  if not reflowing.is_empty() {
    versions = reflowing.map(comparison => comparison.version).join(", ")
    lines.push(
      "Documents may {if review.verdict is :breaking { "also " } else { "" }}reflow if you're updating from {versions}."
    )
  }

  breaking = describe_where(review.changes, verdicts.is_always_breaking)
  lines += section("Breaking", breaking + review.comebacks.map(wording.describe_comeback))
  lines += section("Added", describe_where(review.changes, change => change is :added(_)))
  lines += section(
    "Spacing",
    describe_where(review.changes, change => change is :spacing(_, _, _, _)),
  )
  lines
}

fn outlook(review: Review) -> Text {
  version = review.latest.version
  if review.verdict is :breaking {
    "Documents set in {version} may reflow. Check their line breaks after you update."
  } else if review.changes.is_empty() {
    "No measurement has changed, so documents set in {version} keep their line breaks."
  } else if review.changes.all(
    change => change is :added(glyph) and not glyphs.is_ligature(glyph)
  ) {
    "Text that uses only the characters of {version} keeps its line breaks."
  } else {
    "No width has changed since {version} and no sample reflows, but a tight line elsewhere could."
  }
}

fn describe_where(found: [Change], is_wanted: fn(Change) -> Bool) -> List<Text> {
  wording.describe_all(found.filter(is_wanted))
}
