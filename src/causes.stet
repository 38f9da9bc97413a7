// Shares out the difference in a line's width among the changes that made it.
part proofs/causes

import ./changes { Change, happened }
import ./font { Font }
import ./glyphs { Glyph }
import ./setter { Setter }
import ./typesetting { is_set_in, run_width, shaped_line }

// A cause is one change, unless several ligatures changed side by side. Those can't be told apart.
// `units` is the total for all `times` that it occurs, and is positive if the line got longer.
pub data Cause { changes: List<Change>, times: Int, units: Int }

// One line of text, as each font sets it.
pub spec data Runs { was: Font, now: Font, old_run: List<Glyph>, new_run: List<Glyph> }

pub spec fn runs_of(was: Font, now: Font, words: [Text]) -> Runs {
  Runs { was, now, old_run: shaped_line(was, now, words), new_run: shaped_line(now, was, words) }
}

spec fn is_measurement(change: Change) -> Bool { change is :width(_, _, _) | :spacing(_, _, _, _) }

spec fn size_of(change: Change) -> Int {
  if change is :width(_, before, after) | :spacing(_, _, before, after) {
    after - before
  } else {
    0
  }
}

spec fn is_used_at(change: Change, run: [Glyph], at: Int) -> Bool {
  0 <= at < run.size and match change {
    :width(glyph, _, _) => run[at] == glyph
    :spacing(left, right, _, _) => at > 0 and run[at - 1] == left and run[at] == right
    else => false
  }
}

// How often a width or a pair that really changed is used, in the first `count` glyphs of a run.
spec fn uses(change: Change, was: Font, now: Font, run: [Glyph], count: Int) -> Int {
  decreases count
  claim result >= 0
  claim result == 0 or (is_measurement(change) and happened(change, was, now))

  if count <= 0 { return 0 }
  uses(change, was, now, run, count - 1)
    + Int(happened(change, was, now) and is_used_at(change, run, count - 1))
}

spec fn Runs.uses(self, change: Change) -> Int { uses(change, @was, @now, @new_run, @new_run.size) }

spec fn Runs.is_ligature_change(self, change: Change) -> Bool {
  happened(change, @was, @now) and match change {
    :added(glyph) => glyph.char_count() > 1 and @new_run.has(glyph)
    :removed(glyph) => glyph.char_count() > 1 and @old_run.has(glyph)
    else => false
  }
}

// A width or a pair gets its difference once for each use, and nothing else. Any other cause names
// only ligatures that came or went in this line.
pub spec fn Runs.is_fair(self, cause: Cause) -> Bool {
  cause.times > 0
    and if cause.changes is [change] and is_measurement(change) {
      cause.times == @uses(change) and cause.units == cause.times * size_of(change)
    } else {
      every each in cause.changes { @is_ligature_change(each) }
    }
}

// Each changed width or pair that the line uses is named, and no cause is named twice.
pub spec fn Runs.are_all_named(self, found: [Cause]) -> Bool {
  (every change: Change {
    @uses(change) == 0 or any cause in found { cause.changes == [change] }
  })
    and every second in 0..found.size {
      every first in 0..second { found[first].changes != found[second].changes }
    }
}

type Tally { causes: Map<List<Change>, Cause> = Map() }
  claim every changes, cause in @causes { cause.changes == changes and cause.times > 0 }

fn Tally.add(edit self, changes: List<Change>, units: Int) {
  claim @total() == (old self).total() + units
  claim every other: List<Change> {
    if other == changes and units != 0 {
      @times(other) == (old self).times(other) + 1
        and @units(other) == (old self).units(other) + units
    } else {
      @causes.get(other) == (old @causes).get(other)
    }
  }

  if units == 0 { return }
  edit cause = @causes.get_or_insert(changes, Cause { changes, times: 0, units: 0 })
  cause.times += 1
  cause.units += units
}

// How many more units the stand-ins in a run take now. That's due to a change of em alone.
pub spec fn rescaling(was: Font, now: Font, run: [Glyph]) -> Int {
  claim result == 0 or was.units_per_em != now.units_per_em

  last = run.last() else return 0
  rescaling(was, now, run[..run.size - 1])
    + if typesetting.is_stand_in(now, was, last) {
      typesetting.width(now, was, last) - typesetting.width(was, now, last)
    } else {
      0
    }
}

// The causes, and the units that are left for a change of em to answer for.
pub data Explanation { causes: List<Cause>, rescaled: Int }

pub fn explain(was: Setter, now: Setter, words: [Text]) -> Explanation {
  proved require was.is_paired_with(now)
  spec runs = runs_of(was.font, now.font, words)

  // It all adds up to exactly how much wider these words are now, when set on one line.
  claim result.causes.sum(cause => cause.units) + result.rescaled
    == run_width(now.font, was.font, runs.new_run) - run_width(was.font, now.font, runs.old_run)
  claim every cause in result.causes { runs.is_fair(cause) }
  claim runs.are_all_named(result.causes)
  claim result.rescaled == rescaling(was.font, now.font, runs.new_run)

  new_run = now.shape_line(words)
  var tally = Tally {}, rescaled = 0, unexplained = List<Int>()
  for at in 0..new_run.size {
    // So far the tally has only widths and pairs. What's unexplained will go to the ligatures.
    invariant unexplained.size == at and tally.has_measurements(was.font, now.font, new_run, at)
    invariant rescaled == rescaling(was.font, now.font, new_run[..at])
    invariant tally.total() + rescaled + unexplained.sum()
      == run_width(now.font, was.font, new_run[..at])

    glyph = new_run[at]
    growth = if now.is_stand_in(glyph) { now.width(glyph) - was.width(glyph) } else { 0 }
    rescaled += growth
    unexplained.push(
      now.advance(new_run, at) - growth - tally.add_measurements(was, now, new_run, at)
    )
  }

  spec measured = tally
  tally.add_ligatures(was, was.shape_line(words), now, new_run, unexplained)
  proof shares_are_fair(runs, measured, tally)
  Explanation { causes: tally.listed(), rescaled }
}

// Ligatures that made one stretch longer and another shorter may come to nothing.
fn Tally.listed(self) -> List<Cause> {
  claim result.sum(cause => cause.units) == @total()
  claim every cause in result { @causes.get(cause.changes) == cause }
  claim every _, cause in @causes { cause.units == 0 or result.has(cause) }
  claim every second in 0..result.size {
    every first in 0..second { result[first].changes != result[second].changes }
  }

  @causes.values().filter(cause => cause.units != 0)
}

// Adds any change in the width of the glyph at `at`, and in the spacing before it, and returns
// their sum.
fn Tally.add_measurements(edit self, was: Setter, now: Setter, run: [Glyph], at: Int) -> Int {
  proved require was.is_paired_with(now) and is_set_in(now.font, run)
  proved require @has_measurements(was.font, now.font, run, at)
  claim @has_measurements(was.font, now.font, run, at + 1)
  claim @total() == (old self).total() + result

  glyph = run[at]
  if now.is_stand_in(glyph) or is_only_in(now, was, glyph) { return 0 }
  (old_width, new_width) = (was.width(glyph), now.width(glyph))
  @add([:width(glyph, old_width, new_width)], new_width - old_width)
  if at == 0 or is_only_in(now, was, run[at - 1]) { return new_width - old_width }

  left = run[at - 1]
  (old_spacing, new_spacing) = (was.spacing(left, glyph), now.spacing(left, glyph))
  @add([:spacing(left, glyph, old_spacing, new_spacing)], new_spacing - old_spacing)
  new_width - old_width + new_spacing - old_spacing
}

// Walks the two runs side by side. What's still unexplained, in a stretch where their glyphs
// differ, is due to the ligatures that were added or removed there. A stretch includes the glyph
// after it, whose spacing depends on the last one in it.
fn Tally.add_ligatures(
  edit self,
  was: Setter,
  old_run: [Glyph],
  now: Setter,
  new_run: [Glyph],
  new_advances: [Int],
) {
  proved require was.is_paired_with(now) and new_advances.size == new_run.size
  spec runs = Runs { was: was.font, now: now.font, old_run, new_run }
  claim @total() == (old self).total() + new_advances.sum() - run_width(was.font, now.font, old_run)
  claim @differs_by_ligatures(old self, runs)

  var old_at = 0, new_at = 0, ligatures = List<Change>(), units = 0
  var lead = 0  // How many more bytes of text the old run has covered.
  while old_at < old_run.size or new_at < new_run.size {
    invariant 0 <= old_at <= old_run.size and 0 <= new_at <= new_run.size
    invariant @total() + units
      == (old self).total()
        + new_advances[..new_at].sum()
        - run_width(was.font, now.font, old_run[..old_at])
    invariant every change in ligatures { runs.is_ligature_change(change) }
    invariant @differs_by_ligatures(old self, runs)

    if lead == 0 and old_run[old_at] == new_run[new_at] {
      @add(ligatures, units + new_advances[new_at] - was.advance(old_run, old_at))
      ligatures.clear()
      units = 0
      old_at += 1
      new_at += 1
    } else if lead <= 0 {
      glyph = old_run[old_at]
      if is_only_in(was, now, glyph) { ligatures.push_unique(:removed(glyph)) }
      units -= was.advance(old_run, old_at)
      lead += glyph.size
      old_at += 1
    } else {
      glyph = new_run[new_at]
      if is_only_in(now, was, glyph) { ligatures.push_unique(:added(glyph)) }
      units += new_advances[new_at]
      lead -= glyph.size
      new_at += 1
    }
  }

  @add(ligatures, units)
}

// Only a ligature can be, since both setters have a stand-in for a missing character.
fn is_only_in(setter: Setter, other: Setter, glyph: Glyph) -> Bool {
  glyphs.is_ligature(glyph) and setter.font.widths.has(glyph) and not other.font.widths.has(glyph)
}
