// Letter-pair spacing, as the designer grouped it. Only `Kerning.between` says what it means.
import ./glyphs { Glyph }

// This range is all that an OpenType file can hold.
pub type Spacing = Int where -32_768 <= it <= 32_767

pub type GroupName = Text

// The rules that have the same left side, by their right side.
pub data Rules { by_glyph: Map<Glyph, Spacing> = Map(), by_group: Map<GroupName, Spacing> = Map() }

// A glyph is in at most one group on each side of a pair, so no two rules can tie.
pub data Kerning {
  left_groups: Map<Glyph, GroupName> = Map(),
  right_groups: Map<Glyph, GroupName> = Map(),
  glyph_rules: Map<Glyph, Rules> = Map(),
  group_rules: Map<GroupName, Rules> = Map(),
}

// Returns a pair's final spacing. As in UFO sources, the first of these rules that exists wins:
// glyph and glyph, glyph and group, group and glyph, group and group.
pub fn Kerning.between(self, left: Glyph, right: Glyph) -> Spacing {
  if @glyph_rules.get(left) is some(rules) and @find(rules, right) is some(spacing) {
    return spacing
  }

  group = @left_groups.get(left) else return 0
  rules = @group_rules.get(group) else return 0
  @find(rules, right) else 0
}

fn Kerning.find(self, rules: Rules, right: Glyph) -> Spacing? {
  if rules.by_glyph.get(right) is some(spacing) { return spacing }
  try rules.by_group.get(try @right_groups.get(right))
}
