// Sets of columns. A range can have a hundred million, so neighbours are kept together.

// The columns from `first` to `last`, both included. They're in hundredths of their range's unit.
pub data Stretch { first: Int, last: Int }

pub fn Stretch.size(self) -> Int { @last - @first + 1 }

// The stretches are in order, narrowest first, and each is as long as it can be.
pub type Columns { pub readonly stretches: List<Stretch> = [] }
  claim every stretch in @stretches { stretch.first <= stretch.last }
  claim every later in 0..@stretches.size {
    every earlier in 0..later { @stretches[earlier].last + 1 < @stretches[later].first }
  }

pub spec fn Columns.has(self, column: Int) -> Bool {
  any stretch in @stretches { stretch.first <= column <= stretch.last }
}

pub fn Columns.new() -> Columns { Columns {} }

pub fn Columns.count(self) -> Int { @stretches.sum(stretch => stretch.size()) }

// Stretches may overlap, but have to be added in the order of their first columns.
pub fn Columns.add(edit self, stretch: Stretch) {
  require stretch.first <= stretch.last
  require if @stretches.last() is some(latest) { latest.first <= stretch.first }
  claim every column: Int {
    @has(column) == ((old self).has(column) or stretch.first <= column <= stretch.last)
  }

  if edit @stretches.last() is some(latest) and stretch.first <= latest.last + 1 {
    latest.last = max(latest.last, stretch.last)
  } else {
    @stretches.push(stretch)
  }
}

// Counts columns as `Columns` does, without keeping them.
pub type Counter { pub readonly count: Int = 0, widest: Int = 0 }

pub fn Counter.new() -> Counter { Counter {} }

pub fn Counter.add(edit self, stretch: Stretch) {
  if stretch.last <= @widest { return }
  @count += stretch.last - max(@widest, stretch.first - 1)
  @widest = stretch.last
}
