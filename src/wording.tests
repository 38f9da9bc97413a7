import ./reading { changes_in, lists_exactly }

test "changes of a kind share a line, but only pairs that changed are implied" {
  found: List<Change> = [
    :units_per_em(1000, 2048),
    :width(" ", 250, 251),
    :removed("fi"),
    :added("ä"),
    :added("ö"),
    :spacing("A", "V", -80, -60),
    :spacing("A", "W", -80, -60),
    :spacing("L", "V", -80, -60),
    :spacing("Ä", "T", -70, -60),
    :spacing("Ä", "V", -80, -60),
    :spacing("Ä", "W", -80, -60),
  ]

  expect describe_all(found) == [
    "units per em: 1000 → 2048",
    "width of space: 250 → 251",
    "removed ligature f_i",
    "new characters ä ö",
    "spacing of A Ä before V W: -80 → -60",
    "spacing of L before V: -80 → -60",
    "spacing of Ä before T: -70 → -60",
  ]
}

// These look like a line's own words and punctuation, or can't be seen.
const awkward: List<Glyph> = [" ", ":", "→", "_", "\u{a0}", "before", "space", ":_"]

type Pick = Int where 0 <= it < 8
type Amount = Int where -1 <= it <= 1

type Drawn =
  | removed(Pick)
  | added(Pick)
  | width(Pick, Amount)
  | block(List<Pick>, List<Pick>, Amount)

test "the lines read back as the changes, whatever the glyphs look like" (drawn: List<Drawn>) {
  var found = Set<Change>()
  for step in drawn {
    match step {
      :removed(pick) => { found.add(:removed(awkward[pick])) }
      :added(pick) => { found.add(:added(awkward[pick])) }
      :width(pick, now) => { found.add(:width(awkward[pick], 5, now)) }
      :block(lefts, rights, now) => for left in lefts {
        found.extend(rights.map(right => Change.spacing(awkward[left], awkward[right], 5, now)))
      }
    }
  }

  expect lists_exactly(changes_in(describe_all(found.keys())), found.keys())
}
