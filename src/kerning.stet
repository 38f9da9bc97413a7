// Letter-pair spacing, as the designer grouped it. Only `Kerning.between` says what it means.
import ./glyphs { Glyph }

// This range is all that an OpenType file can hold.
pub type Spacing = Int where -32_768 <= it <= 32_767

pub type GroupName = Text

// The rules that have the same left side, by their right side.
pub data Rules { by_glyph: Map<Glyph, Spacing> = Map(), by_group: Map<GroupName, Spacing> = Map() }

// A glyph is in at most one group on each side of a pair, so no two rules can tie.
pub data Kerning {
  left_groups: Map<Glyph, GroupName> = Map(),
  right_groups: Map<Glyph, GroupName> = Map(),
  glyph_rules: Map<Glyph, Rules> = Map(),
  group_rules: Map<GroupName, Rules> = Map(),
}

// One side of a spacing rule.
pub type Side = glyph(Glyph) | group(GroupName)

spec fn Kerning.rule(self, left: Side?, right: Side?) -> Spacing? {
  rules = try match try left {
    :glyph(glyph) => @glyph_rules.get(glyph)
    :group(name) => @group_rules.get(name)
  }

  match try right {
    :glyph(glyph) => try rules.by_glyph.get(glyph)
    :group(name) => try rules.by_group.get(name)
  }
}

spec fn group_of(glyph: Glyph, groups: Map<Glyph, GroupName>) -> Side? {
  :group(try groups.get(glyph))
}

// Returns a pair's final spacing.
pub fn Kerning.between(self, left: Glyph, right: Glyph) -> Spacing {
  spec left_group = group_of(left, @left_groups)
  spec right_group = group_of(right, @right_groups)

  // As in UFO sources, the first of these rules that exists wins.
  claim result
    == (@rule(:glyph(left), :glyph(right))
      else @rule(:glyph(left), right_group)
      else @rule(left_group, :glyph(right))
      else @rule(left_group, right_group)
      else 0)

  if @glyph_rules.get(left) is some(rules) and @find(rules, right) is some(spacing) {
    return spacing
  }

  group = @left_groups.get(left) else return 0
  rules = @group_rules.get(group) else return 0
  @find(rules, right) else 0
}

fn Kerning.find(self, rules: Rules, right: Glyph) -> Spacing? {
  if rules.by_glyph.get(right) is some(spacing) { return spacing }
  try rules.by_group.get(try @right_groups.get(right))
}

// Finds the pairs that have a rule, so that nobody has to try every pair of a large font.
pub type PairFinder {
  pub readonly kerning: read Kerning,
  right_members: Map<GroupName, List<Glyph>>,
}
  claim every glyph, group in @kerning.right_groups { is_member(@right_members, group, glyph) }

spec fn is_member(members: Map<GroupName, List<Glyph>>, group: GroupName, glyph: Glyph) -> Bool {
  members.get(group) is some(listed) and listed.has(glyph)
}

pub fn PairFinder.new(kerning: Kerning) -> PairFinder {
  claim identical(result.kerning, kerning)

  var right_members = Map<GroupName, List<Glyph>>()
  for glyph, group in kerning.right_groups { right_members.get_or_insert(group, []).push(glyph) }
  PairFinder { kerning, right_members }
}

// Adds each glyph that some rule pairs with `left`.
pub fn PairFinder.add_partners(self, left: Glyph, edit partners: Set<Glyph>) {
  claim every right: Glyph {
    if (old partners).has(right) or @kerning.between(left, right) != 0 { partners.has(right) }
  }

  if @kerning.glyph_rules.get(left) is some(rules) { @add_right_sides(rules, edit partners) }
  if @kerning.left_groups.get(left) is some(group)
      and @kerning.group_rules.get(group) is some(rules) {
    @add_right_sides(rules, edit partners)
  }
}

fn PairFinder.add_right_sides(self, rules: Rules, edit partners: Set<Glyph>) {
  claim every right: Glyph {
    if (old partners).has(right) or @kerning.find(rules, right) is not none { partners.has(right) }
  }

  partners.extend(rules.by_glyph.keys())
  groups = rules.by_group.keys()
  spec before = partners
  for at, group in groups {
    invariant every right: Glyph {
      if before.has(right) { partners.has(right) }
    }

    invariant every right, name in @kerning.right_groups {
      if groups[..at].has(name) { partners.has(right) }
    }

    if @right_members.get(group) is some(members) { partners.extend(members) }
  }
}
