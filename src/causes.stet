// Shares out the difference in a line's width among the changes that made it.
import ./changes { Change }
import ./glyphs { Glyph }
import ./setter { Setter }

// A cause is one change, unless several ligatures changed side by side. Those can't be told apart.
// `units` is the total for all `times` that it occurs, and is positive if the line got longer.
pub data Cause { changes: List<Change>, times: Int, units: Int }

type Tally { causes: Map<List<Change>, Cause> = Map() }

fn Tally.add(edit self, changes: List<Change>, units: Int) {
  if units == 0 { return }
  edit cause = @causes.get_or_insert(changes, Cause { changes, times: 0, units: 0 })
  cause.times += 1
  cause.units += units
}

// The causes add up to exactly how much wider these words are now, when set on one line.
pub fn explain(was: Setter, now: Setter, words: [Text]) -> List<Cause> {
  new_run = now.shape_line(words)
  var tally = Tally {}, unexplained = List<Int>()
  for at in 0..new_run.size {
    unexplained.push(now.advance(new_run, at) - tally.add_measurements(was, now, new_run, at))
  }

  tally.add_ligatures(was, was.shape_line(words), now, new_run, unexplained)
  tally.causes.values().filter(cause => cause.units != 0)
}

// Adds any change in the width of the glyph at `at`, and in the spacing before it, and returns
// their sum.
fn Tally.add_measurements(edit self, was: Setter, now: Setter, run: [Glyph], at: Int) -> Int {
  glyph = run[at]
  if is_only_in(now, was, glyph) { return 0 }
  (old_width, new_width) = (was.width(glyph), now.width(glyph))
  @add([:width(glyph, old_width, new_width)], new_width - old_width)
  if at == 0 or is_only_in(now, was, run[at - 1]) { return new_width - old_width }

  left = run[at - 1]
  (old_spacing, new_spacing) = (was.spacing(left, glyph), now.spacing(left, glyph))
  @add([:spacing(left, glyph, old_spacing, new_spacing)], new_spacing - old_spacing)
  new_width - old_width + new_spacing - old_spacing
}

// Walks the two runs side by side. What's still unexplained, in a stretch where their glyphs
// differ, is due to the ligatures that were added or removed there. A stretch includes the glyph
// after it, whose spacing depends on the last one in it.
fn Tally.add_ligatures(
  edit self,
  was: Setter,
  old_run: [Glyph],
  now: Setter,
  new_run: [Glyph],
  new_advances: [Int],
) {
  var old_at = 0, new_at = 0, ligatures = List<Change>(), units = 0
  var lead = 0  // How many more bytes of text the old run has covered.
  while old_at < old_run.size or new_at < new_run.size {
    if lead == 0 and old_run[old_at] == new_run[new_at] {
      @add(ligatures, units + new_advances[new_at] - was.advance(old_run, old_at))
      ligatures.clear()
      units = 0
      old_at += 1
      new_at += 1
    } else if lead <= 0 {
      glyph = old_run[old_at]
      if is_only_in(was, now, glyph) { ligatures.push_unique(:removed(glyph)) }
      units -= was.advance(old_run, old_at)
      lead += glyph.size
      old_at += 1
    } else {
      glyph = new_run[new_at]
      if is_only_in(now, was, glyph) { ligatures.push_unique(:added(glyph)) }
      units += new_advances[new_at]
      lead -= glyph.size
      new_at += 1
    }
  }

  @add(ligatures, units)
}

// Only a ligature can be, since both setters have a stand-in for a missing character.
fn is_only_in(setter: Setter, other: Setter, glyph: Glyph) -> Bool {
  glyphs.is_ligature(glyph) and setter.font.widths.has(glyph) and not other.font.widths.has(glyph)
}
