fn joined(ends: [(Int, Int)]) -> Columns {
  var columns = Columns()
  for (first, last) in ends { columns.add(Stretch { first, last }) }
  columns
}

test "stretches that touch or overlap become one" {
  expect joined([(1, 2), (3, 9), (4, 5), (11, 11)]).stretches
    == [Stretch { first: 1, last: 9 }, Stretch { first: 11, last: 11 }]
}

type Place = Int where 1 <= it <= 40
type Extra = Int where 0 <= it <= 5

test "each column that's added is counted once" (drawn: List<(Place, Extra)>) {
  ends = drawn.map(((first, extra)) => (Int(first), first + extra)).sorted()
  var plain = Set<Int>(), counter = Counter()
  for (first, last) in ends {
    counter.add(Stretch { first, last })
    for column in first..=last { plain.add(column) }
  }

  expect counter.count == plain.size
  expect joined(ends).count() == plain.size
  expect joined(ends).stretches.size == plain.count(column => not plain.has(column - 1))
}
