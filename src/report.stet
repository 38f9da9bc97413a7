// The report that `check` prints for the designer.
import ./build { Build }
import ./causes { Cause }
import ./changes { Change, Counts }
import ./coverage
import ./glyphs
import ./moves { Reflow, Shift }
import ./ranges { Summary }
import ./release { Release }
import ./verdicts { Comparison, Review }
import ./wording { section }

// `review` is that of the candidate against these releases.
pub fn write(candidate: Build, releases: [Release], review: Review) -> List<Text> {
  require releases.size > 0

  // This isn't part of the review, since it can be long and the notes have no use for it.
  latest_font = releases[releases.size - 1].font
  untried = coverage.untried(latest_font, candidate.font, review.changes, review.samples)

  title = candidate.title()
  version = review.latest.version
  why = reason(review.latest, review.comebacks.size)
  var lines: List<Text> = ["{title} is {review.verdict.description}: {why}."]
  if candidate.is_shipped(releases) {
    lines.push("{title} has already been shipped, so this build needs a new version.")
  }

  lines += section("Changes since {version}", wording.describe_all(review.changes))
  lines += section("Back at another width", review.comebacks.map(wording.describe_comeback))
  lines += section("Samples, compared with {version}", traces(review.latest))
  lines += section(
    "In no sample, and could still move a customer's line breaks",
    wording.describe_all(untried),
  )
  lines += describe_stand_ins(review.latest)
  var newer = review.latest
  for comparison in review.earlier {
    lines += describe_earlier(comparison, newer) + describe_stand_ins(comparison)
    newer = comparison
  }

  lines
}

fn describe_stand_ins(comparison: Comparison) -> List<Text> {
  if comparison.stand_ins.is_empty() { return [] }
  heading = "Set as stand-ins, since {comparison.version} or this build lacks them"
  section(heading, [glyphs.spell_all(comparison.stand_ins)])
}

fn describe_earlier(comparison: Comparison, newer: Comparison) -> List<Text> {
  heading =
    "From {comparison.version} it's {comparison.verdict.description}: {reason(comparison, 0)}."
  if comparison.moved.is_empty() { return ["", heading] }
  if comparison.moved != newer.moved { return section(heading, traces(comparison)) }
  section(heading, ["The same lines move as from {newer.version}, for the same reasons."])
}

fn reason(comparison: Comparison, comebacks: Int) -> Text {
  Counts { em_changed, removed, widths, added, pairs } = comparison.counts
  var reasons = List<Text>()
  if em_changed { reasons.push("changes the units per em") }
  if removed > 0 { reasons.push("removes {removed.with_noun("glyph")}") }
  altered = widths + comebacks
  if altered > 0 { reasons.push("alters {altered.with_noun("shipped width")}") }
  if added > 0 { reasons.push("adds {added.with_noun("glyph")}") }
  if pairs > 0 { reasons.push("respaces {pairs.with_noun("pair")}") }
  if reasons.is_empty() {
    return "no measurement has changed since {comparison.version}"
  }

  moved = comparison.moved.size
  effect = if moved == 0 { "no sample" } else { moved.with_noun("sample") }
  "it {reasons.join(", ")}, and reflows {effect}"
}

fn traces(comparison: Comparison) -> List<Text> {
  if comparison.moved.is_empty() { return ["No line break moves."] }
  var lines = List<Text>()
  for sample in comparison.moved {
    if sample.summary is some(summary) { lines += describe_range(summary) }
    for reflow in sample.reflows {
      lines += section("{sample.label}, paragraph {reflow.paragraph}", describe_reflow(reflow))
    }
  }

  lines[1..]
}

const most_stretches = 5

fn describe_range(summary: Summary) -> List<Text> {
  Summary { label, unit, tried, moving, blamed } = summary
  shown = moving.stretches.first_items(most_stretches)
  var places = "at {shown.map(stretch => unit.spell(stretch)).join(", ")}"
  more = moving.stretches.size - shown.size
  if more > 0 { places += " and {more.with_commas()} more" }
  share = "{moving.count().with_commas()} of {tried.size().with_noun("column")}"
  ranked = blamed
    .map((change, count) => (-count, "{wording.describe(change)}, in {count.with_noun("column")}"))
    .sorted()
  section("{label}, moves in {share}", [places] + ranked.map(((_, line)) => line))
}

fn describe_reflow(reflow: Reflow) -> List<Text> {
  var lines = List<Text>()
  for line in reflow.was {
    lines.push("was {"{line.number}".pad_start(2)} | {line.text}")
  }

  for line in reflow.now {
    lines.push("now {"{line.number}".pad_start(2)} | {line.text}")
  }

  for line in reflow.now {
    if line.has_new_start {
      lines.push("Line {line.number} moves because line {line.number - 1} did.")
    }

    shift = line.shift else continue
    lines.push("Line {line.number} {describe_shift(shift, line.has_new_start)}")
    for cause in shift.causes { lines.push(describe_cause(cause, shift)) }
  }

  lines
}

// The old font never set a line from a new start, so there the shift is from what it would have
// done.
fn describe_shift(shift: Shift, has_new_start: Bool) -> Text {
  (was, now) = (shift.old_excess.abs().with_noun("unit"), shift.new_excess.abs().with_commas())
  if shift.new_excess > 0 {
    fitted = if has_new_start { "would have fitted" } else { "fitted" }
    "has no room for \"{shift.word}\", which {fitted} with {was} to spare and is now {now} over:"
  } else {
    stood = if has_new_start { "would have been" } else { "was" }
    "has room for \"{shift.word}\", which {stood} {was} over and now fits with {now} to spare:"
  }
}

fn describe_cause(cause: Cause, shift: Shift) -> Text {
  units = if cause.units > 0 { "+{cause.units}" } else { "{cause.units}" }
  var line = "{units.pad_start(6)}  {cause.changes.map(wording.describe).join(" and ")}"
  if cause.times > 1 { line += " ({cause.times} times)" }
  if (cause.units > 0) != (shift.new_excess > 0) { line += ", which works against the move" }
  line
}
