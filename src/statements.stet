// Condenses changes into statements. The report and the notes print a line for each.
import ./changes { Change }
import ./glyphs { Glyph }

pub type Statement =
  | alone(Change)
  | removed(List<Glyph>)
  | added(List<Glyph>)
  | pairs(lefts: List<Glyph>, rights: List<Glyph>, was: Int, now: Int)

// What a reader takes a line to say. A line of pairs speaks of each left before each right.
pub spec fn says(statement: Statement, change: Change) -> Bool {
  match statement {
    :alone(only) => change == only
    :removed(members) => change is :removed(glyph) and members.has(glyph)
    :added(members) => change is :added(glyph) and members.has(glyph)
    :pairs(lefts, rights, was, now) => change is :spacing(left, right, before, after)
      and lefts.has(left)
      and rights.has(right)
      and before == was
      and after == now
  }
}

spec fn is_said(statements: [Statement], change: Change) -> Bool {
  any statement in statements { says(statement, change) }
}

// Gives glyphs that were added or removed together one line, and likewise pairs that changed alike.
pub fn condense(found: [Change]) -> List<Statement> {
  claim every change: Change { is_said(result, change) == found.has(change) }

  single_changes(found) + glyph_lists(found) + pair_blocks(found)
}

fn single_changes(found: [Change]) -> List<Statement> {
  claim every change: Change {
    is_said(result, change)
      == (found.has(change) and change is :units_per_em(_, _) | :width(_, _, _))
  }

  found
    .filter(change => change is :units_per_em(_, _) | :width(_, _, _))
    .map(change => Statement.alone(change))
}

spec fn is_listed<K: Key>(lists: Map<K, List<Glyph>>, key: K, glyph: Glyph) -> Bool {
  lists.get(key) is some(members) and members.has(glyph)
}

// Characters and ligatures are listed apart.
data Heading { is_added: Bool, is_ligature: Bool }

spec fn change_under(heading: Heading, glyph: Glyph) -> Change {
  if heading.is_added { :added(glyph) } else { :removed(glyph) }
}

fn glyph_lists(found: [Change]) -> List<Statement> {
  claim every change: Change {
    is_said(result, change) == (found.has(change) and change is :removed(_) | :added(_))
  }

  var listed = Map<Heading, List<Glyph>>()
  for at, change in found {
    invariant every heading: Heading {
      every glyph: Glyph {
        is_listed(listed, heading, glyph)
          == (found[..at].has(change_under(heading, glyph))
            and heading.is_ligature == glyphs.is_ligature(glyph))
      }
    }

    if change is :removed(glyph) | :added(glyph) {
      heading = Heading { is_added: change is :added(_), is_ligature: glyphs.is_ligature(glyph) }
      listed.get_or_insert(heading, []).push(glyph)
    }
  }

  prove every change in found {
    if change is :removed(glyph) | :added(glyph) {
      is_listed(
        listed,
        Heading { is_added: change is :added(_), is_ligature: glyphs.is_ligature(glyph) },
        glyph,
      )
    }
  }

  listed.map((heading, members) => if heading.is_added {
    Statement.added(members)
  } else {
    Statement.removed(members)
  })
}

// The right sides of the changed pairs, by their left side and their old and new spacing.
fn rights_by_left(found: [Change]) -> Map<(Glyph, Int, Int), List<Glyph>> {
  claim every change: Change {
    if change is :spacing(left, right, was, now) {
      is_listed(result, (left, was, now), right) == found.has(change)
    }
  }

  var rights = Map<(Glyph, Int, Int), List<Glyph>>()
  for at, each in found {
    invariant every change: Change {
      if change is :spacing(left, right, was, now) {
        is_listed(rights, (left, was, now), right) == found[..at].has(change)
      }
    }

    if each is :spacing(left, right, was, now) {
      rights.get_or_insert((left, was, now), []).push(right)
    }
  }

  rights
}

// Left sides share a line only if their right sides are exactly the same.
fn pair_blocks(found: [Change]) -> List<Statement> {
  claim every change: Change {
    is_said(result, change) == (found.has(change) and change is :spacing(_, _, _, _))
  }

  rights = rights_by_left(found)
  var lefts = Map<(List<Glyph>, Int, Int), List<Glyph>>()
  for (left, was, now), members in rights {
    invariant every block: (List<Glyph>, Int, Int) {
      every glyph: Glyph {
        is_listed(lefts, block, glyph)
          == (rights.get((glyph, block.1, block.2)) == block.0
            and not _rest.has((glyph, block.1, block.2)))
      }
    }

    lefts.get_or_insert((members, was, now), []).push(left)
  }

  lefts.map(((after, was, now), before) => Statement.pairs(before, after, was, now))
}
