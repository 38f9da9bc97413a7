// The report that `check` prints for the designer.
import ./causes { Cause }
import ./glyphs
import ./moves { Reflow, Shift }
import ./verdicts { Comparison, Review }
import ./wording { section }

pub fn write(title: Str, review: Review) -> List<Text> {
  var lines: List<Text> = ["{title} is {review.verdict.description}: {reason(review)}."]
  lines += section("Changes since {review.latest.version}", wording.describe_all(review.changes))
  lines += section("Back at another width", review.comebacks.map(wording.describe_comeback))
  lines += section("Samples, compared with {review.latest.version}", traces(review.latest))
  lines += section(
    "In no sample, and could still move a customer's line breaks",
    wording.describe_all(review.gaps.untried),
  )
  if not review.gaps.stand_ins.is_empty() {
    lines += section("Set as stand-ins, since {review.latest.version} or this build lacks them", [
      glyphs.spell_all(review.gaps.stand_ins),
    ])
  }

  var newer = review.latest
  for comparison in review.earlier {
    heading =
      "Compared with the earlier {comparison.version}, it's {comparison.verdict.description}"
    if comparison.moved == newer.moved and not comparison.moved.is_empty() {
      lines += section(heading, [
        "The same lines move as from {newer.version}, for the same reasons.",
      ])
    } else {
      lines += section(heading, traces(comparison))
    }

    newer = comparison
  }

  lines
}

fn reason(review: Review) -> Text {
  found = review.changes
  var reasons = List<Text>()
  if found.any(change => change is :units_per_em(_, _)) { reasons.push("changes the units per em") }
  removed = found.count(change => change is :removed(_))
  if removed > 0 { reasons.push("removes {removed.with_noun("glyph")}") }
  widths = found.count(change => change is :width(_, _, _)) + review.comebacks.size
  if widths > 0 { reasons.push("alters {widths.with_noun("shipped width")}") }
  added = found.count(change => change is :added(_))
  if added > 0 { reasons.push("adds {added.with_noun("glyph")}") }
  pairs = found.count(change => change is :spacing(_, _, _, _))
  if pairs > 0 { reasons.push("respaces {pairs.with_noun("pair")}") }
  if reasons.is_empty() {
    return "no measurement has changed since {review.latest.version}"
  }

  moved = review.latest.moved.size
  effect = if moved == 0 { "no sample" } else { moved.with_noun("sample") }
  "it {reasons.join(", ")}, and reflows {effect}"
}

fn traces(comparison: Comparison) -> List<Text> {
  if comparison.moved.is_empty() { return ["No line break moves."] }
  var lines = List<Text>()
  for sample in comparison.moved {
    for reflow in sample.reflows {
      lines += section("{sample.label}, paragraph {reflow.paragraph}", describe_reflow(reflow))
    }
  }

  lines[1..]
}

fn describe_reflow(reflow: Reflow) -> List<Text> {
  var lines = List<Text>()
  for line in reflow.was {
    lines.push("was {"{line.number}".pad_start(2)} | {line.text}")
  }

  for line in reflow.now {
    lines.push("now {"{line.number}".pad_start(2)} | {line.text}")
  }

  for line in reflow.now {
    shift = line.shift else {
      lines.push("Line {line.number} moves because line {line.number - 1} did.")
      continue
    }

    lines.push("Line {line.number} {describe_shift(shift)}")
    for cause in shift.causes { lines.push(describe_cause(cause, shift)) }
  }

  lines
}

fn describe_shift(shift: Shift) -> Text {
  (was, now) = (shift.old_excess.abs().with_noun("unit"), shift.new_excess.abs().with_commas())
  if shift.new_excess > 0 {
    "has no room for \"{shift.word}\", which fitted with {was} to spare and is now {now} over:"
  } else {
    "has room for \"{shift.word}\", which was {was} over and now fits with {now} to spare:"
  }
}

fn describe_cause(cause: Cause, shift: Shift) -> Text {
  units = if cause.units > 0 { "+{cause.units}" } else { "{cause.units}" }
  var line = "{units.pad_start(6)}  {cause.changes.map(wording.describe).join(" and ")}"
  if cause.times > 1 { line += " ({cause.times} times)" }
  if (cause.units > 0) != (shift.new_excess > 0) { line += ", which works against the move" }
  line
}
