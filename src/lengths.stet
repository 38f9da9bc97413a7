// Type sizes and columns, exact to a hundredth of a point or of a millimetre.
import json { Json }
import ./stretches { Stretch }

// A step is the largest length that divides both a hundredth of a point and one of a millimetre.
pub table Unit | steps_per_hundredth: Int {
  pt           | 127
  mm           | 360
}

pub type Hundredths = Decimal(2)
pub type Amount = Hundredths where 0.01 <= it <= 1_000_000

// One of a sample's columns, in hundredths of its unit.
pub type Column = Int where 1 <= it <= 100_000_000

pub data Length { amount: Amount, unit: Unit }
pub Length is Json

pub Length is Shown {
  fn text(self) -> Text { "{@amount.text().without_trailing_zeros()}{@unit.name}" }
}

pub fn Unit.length(self, hundredths: Column) -> Length {
  Length { amount: Hundredths.units(hundredths), unit: self }
}

pub fn Unit.spell(self, columns: Stretch) -> Text {
  if columns.first == columns.last { return "{@length(columns.first)}" }
  "{@length(columns.first)}..{@length(columns.last)}"
}

pub fn Length.steps(self) -> Int { @amount.units * @unit.steps_per_hundredth }

// Reads a length such as 9.5pt or 60mm.
pub fn parse(word: Str) -> Length? {
  for unit in Unit.all {
    number = word.strip_suffix(unit.name) else continue
    if Hundredths.read(number) is some(exact) and Amount.of(exact) is some(amount) {
      return Length { amount, unit }
    }
  }

  none
}
