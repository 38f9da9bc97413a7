// A sample's paragraphs, its columns, and how much room each column has in a font's units.
import json { Json }
import ./font { UnitsPerEm }
import ./lengths { Amount, Column, Length, Unit }
import ./stretches { Stretch }

// Paragraphs count from 1 below each heading, and keep their numbers if others are left out.
pub data Paragraph { number: Int, words: List<Text> }

pub data Sample {
  title: Text,
  size: Length,
  column: Length,
  // This is optional twice so that a null in the archive is found to be damage, and isn't taken for
  // a single column. `Sample.new` and `range_end` hide that from everything but that check.
  up_to: Amount?? = none,
  paragraphs: List<Paragraph>,
  from_version: Text? = none,  // This is set as the sample is gathered from a release.
}

pub Sample is Json

pub fn Sample.new(
  title: Str,
  size: Length,
  column: Length,
  range_end: Amount?,
  paragraphs: [Paragraph],
) -> Sample {
  claim result.range_end() == range_end and result.paragraphs == paragraphs

  up_to: Amount?? = if range_end is some(widest) { some(some(widest)) } else { none }
  Sample { title, size, column, up_to, paragraphs }
}

// A range has every hundredth of the column's unit, from there to this. A single column has none.
fn Sample.range_end(self) -> Amount? {
  // Both `has_column` and `columns` rely on this, so it has a claim of its own.
  claim every widest: Amount { (result == some(widest)) == (@up_to == some(some(widest))) }

  try @up_to
}

pub fn Sample.is_range(self) -> Bool { @range_end() is not none }

pub spec fn Sample.has_column(self, column: Int) -> Bool {
  widest = @range_end() else return column == @column.amount.units
  @column.amount.units <= column <= widest.units
}

pub fn Sample.columns(self) -> Stretch {
  claim every column: Int {
    @has_column(column) == (result.first <= column <= result.last)
  }

  first = @column.amount.units
  Stretch { first, last: if @range_end() is some(widest) { widest.units } else { first } }
}

// The sample as it would be if its heading gave just one of its columns.
pub fn Sample.alone(self, column: Column) -> Sample {
  claim result.column.amount.units == column and result.column.unit == @column.unit

  Sample { ..self, column: @column.unit.length(column), up_to: none }
}

pub fn Sample.label(self) -> Text {
  origin = if @from_version is some(version) { " from {version}" } else { "" }
  "\"{@title}\"{origin}, {@size} in {@spell_columns()}"
}

fn Sample.spell_columns(self) -> Text { @column.unit.spell(@columns()) }

// A range has other columns in another unit, even if its ends are as long.
pub type Measure = column(steps: Int) | range(Unit, Stretch)

// All that a paragraph's breaks depend on, apart from the font. The size is in steps.
pub data Setting { size: Int, measure: Measure, words: List<Text> }

pub fn Sample.setting_of(self, paragraph: Paragraph) -> Setting {
  measure: Measure = if @is_range() {
    :range(@column.unit, @columns())
  } else {
    :column(@column.steps())
  }

  Setting { size: @size.steps(), measure, words: paragraph.words }
}

pub spec fn Sample.has_setting(self, setting: Setting) -> Bool {
  any paragraph in @paragraphs { @setting_of(paragraph) == setting }
}

// An inch is 72 points or 25.4 millimetres.
spec fn in_ten_inches(unit: Unit) -> Int {
  match unit {
    :pt => 720
    :mm => 254
  }
}

// An em is as long as the type size, so a line fits if `units / units_per_em * size <= column`.
// This is that in inches, multiplied out so that nothing is rounded.
spec fn Sample.fits(self, units: Int, units_per_em: Int) -> Bool {
  units * @size.amount.units * in_ten_inches(@column.unit)
    <= units_per_em * @column.amount.units * in_ten_inches(@size.unit)
}

// Returns the most font units that fit on a line. Widths are whole, so rounding down loses nothing.
pub fn Sample.room(self, units_per_em: UnitsPerEm) -> Int {
  claim every units: Int { (units <= result) == @fits(units, units_per_em) }

  @room_in(@column.amount.units, units_per_em)
}

pub fn Sample.room_in(self, column: Column, units_per_em: UnitsPerEm) -> Int {
  column * @column.unit.steps_per_hundredth * units_per_em / @size.steps()
}

// Returns the widest column that has no more than this room.
pub fn Sample.widest_with(self, room: Int, units_per_em: UnitsPerEm) -> Int {
  require room >= 0
  claim every column: Column {
    (column <= result) == (@room_in(column, units_per_em) <= room)
  }

  ((room + 1) * @size.steps() - 1) / (@column.unit.steps_per_hundredth * units_per_em)
}
