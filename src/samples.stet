// The sample paragraphs, and the columns that they're set in.
import json { Json }
import unicode
import ./font { UnitsPerEm }
import ./lengths { Amount, Column, Length, Unit }
import ./rows { Mistake }
import ./stretches { Stretch }

// Paragraphs count from 1 below each heading, and keep their numbers if others are left out.
pub data Paragraph { number: Int, words: List<Text> }

pub data Sample {
  title: Text,
  size: Length,
  column: Length,
  // A range has every hundredth of the column's unit, from there to this. It's optional twice so
  // that a null in the archive is found to be damage, and isn't taken for a single column.
  up_to: Amount?? = none,
  paragraphs: List<Paragraph>,
  from_version: Text? = none,  // This is set as the sample is gathered from a release.
}

pub Sample is Json

pub fn Sample.is_range(self) -> Bool { @up_to is not none }

pub spec fn Sample.has_column(self, column: Int) -> Bool {
  some(some(widest)) = @up_to else return column == @column.amount.units
  @column.amount.units <= column <= widest.units
}

pub fn Sample.columns(self) -> Stretch {
  first = @column.amount.units
  Stretch { first, last: if @up_to is some(some(widest)) { widest.units } else { first } }
}

// The sample as it would be if its heading gave just one of its columns.
pub fn Sample.alone(self, column: Column) -> Sample {
  claim result.column.amount.units == column and result.column.unit == @column.unit

  Sample { ..self, column: @column.unit.length(column), up_to: none }
}

pub fn Sample.label(self) -> Text {
  origin = if @from_version is some(version) { " from {version}" } else { "" }
  "\"{@title}\"{origin}, {@size} in {@spell_columns()}"
}

fn Sample.spell_columns(self) -> Text { @column.unit.spell(@columns()) }

// A range has other columns in another unit, even if its ends are as long.
pub type Measure = column(steps: Int) | range(Unit, Stretch)

// All that a paragraph's breaks depend on, apart from the font. The size is in steps.
pub data Setting { size: Int, measure: Measure, words: List<Text> }

pub fn Sample.setting_of(self, paragraph: Paragraph) -> Setting {
  measure: Measure = if @is_range() {
    :range(@column.unit, @columns())
  } else {
    :column(@column.steps())
  }

  Setting { size: @size.steps(), measure, words: paragraph.words }
}

pub spec fn Sample.has_setting(self, setting: Setting) -> Bool {
  any paragraph in @paragraphs { @setting_of(paragraph) == setting }
}

// An inch is 72 points or 25.4 millimetres.
spec fn in_ten_inches(unit: Unit) -> Int {
  match unit {
    :pt => 720
    :mm => 254
  }
}

// An em is as long as the type size, so a line fits if `units / units_per_em * size <= column`.
// This is that in inches, multiplied out so that nothing is rounded.
spec fn Sample.fits(self, units: Int, units_per_em: Int) -> Bool {
  units * @size.amount.units * in_ten_inches(@column.unit)
    <= units_per_em * @column.amount.units * in_ten_inches(@size.unit)
}

// Returns the most font units that fit on a line. Widths are whole, so rounding down loses nothing.
pub fn Sample.room(self, units_per_em: UnitsPerEm) -> Int {
  claim every units: Int { (units <= result) == @fits(units, units_per_em) }

  @room_in(@column.amount.units, units_per_em)
}

pub fn Sample.room_in(self, column: Column, units_per_em: UnitsPerEm) -> Int {
  column * @column.unit.steps_per_hundredth * units_per_em / @size.steps()
}

// Returns the widest column that has no more than this room.
pub fn Sample.widest_with(self, room: Int, units_per_em: UnitsPerEm) -> Int {
  require room >= 0
  claim every column: Column {
    (column <= result) == (@room_in(column, units_per_em) <= room)
  }

  ((room + 1) * @size.steps() - 1) / (@column.unit.steps_per_hundredth * units_per_em)
}

// A heading, and the text below it.
type Section {
  line: Int,
  title: Text,
  size: Length,
  columns: List<(Length, Amount??)>,
  paragraphs: List<Paragraph> = [],
}

const heading_form = "a heading such as \"== Title | 10pt | 60mm 85mm\""

// Returns a sample for each column or range of each heading.
pub fn read(text: Str) -> List<Sample> {
  claim if succeeds {
    every sample in result {
      every at, paragraph in sample.paragraphs { paragraph.number == at + 1 }
    }
  }

  var sections = List<Section>(), is_in_paragraph = false
  for index, line in rows.lines(text) {
    trimmed = unicode.trim_where(line, is_invisible)
    if trimmed.strip_prefix("==") is some(heading) {
      sections.push(read_heading(index + 1, heading))
      is_in_paragraph = false
    } else if trimmed.is_empty() {
      is_in_paragraph = false
    } else {
      edit section = sections.last() else fail mistake(index + 1, "expected {heading_form}")
      if ends_like_heading(line) {
        fail mistake(index + 1, "this line ends like a heading, but doesn't begin with \"==\"")
      }

      if not is_in_paragraph {
        section.paragraphs.push(Paragraph { number: section.paragraphs.size + 1, words: [] })
      }

      edit paragraph = section.paragraphs[section.paragraphs.size - 1]
      for word in line.words() { paragraph.words.push(word) }
      is_in_paragraph = true
    }
  }

  // With no samples, any change in spacing would pass as a fix.
  if sections.is_empty() { fail mistake(none, "there are no samples") }
  var samples = List<Sample>()
  for section in sections {
    Section { line, title, size, columns, paragraphs } = section
    if paragraphs.is_empty() { fail mistake(line, "this sample has no text") }
    for (column, up_to) in columns {
      samples.push(Sample { title, size, column, up_to, paragraphs })
    }
  }

  samples
}

const braille_blank = '\u{2800}'

// Joining files or pasting text can leave these anywhere.
fn is_invisible(character: Char) -> Bool {
  character.is_space()
    or unicode.category(character) is :control
    or unicode.is_default_ignorable(character)
    or character is '\u{fff9}'..='\u{fffc}'
    or character == braille_blank
}

// The words that a reader sees: an invisible character is either a gap or nothing.
fn visible_words(text: Str) -> List<Text> {
  var seen = ""
  for character in text.chars {
    if character.is_space() or character == braille_blank {
      seen.push(' ')
    } else if not is_invisible(character) {
      seen.push_char(character)
    }
  }

  seen.words().map(word => "{word}")
}

// If such a line were text, the paragraphs below it would be set in the wrong column.
fn ends_like_heading(line: Str) -> Bool {
  [_, .., size, last] = line.split('|').list() else return false
  columns = visible_words(last)
  lengths.parse(visible_words(size).join(" ")) is not none
    and not columns.is_empty()
    and columns.all(word => lengths.parse(word) is not none or parse_range(word) is not none)
}

fn read_heading(line: Int, heading: Str) -> Section {
  [title, size, columns] =
    heading.split('|').list() else fail mistake(line, "expected {heading_form}")
  if title.is_blank() or columns.is_blank() { fail mistake(line, "expected {heading_form}") }
  Section {
    line,
    title: title.words().list().join(" "),
    size: read_length(line, size.trim()),
    columns: columns.words().list().map(word => read_columns(line, word)),
  }
}

const length_form = "a length from 0.01 to 1000000, such as 9.5pt or 60mm"
const range_form = "a range of them in one unit, narrowest first, such as 60mm..120mm"

fn read_columns(line: Int, word: Str) -> (Length, Amount??) {
  if not word.contains("..") { return (read_length(line, word), none) }
  (first, last) =
    parse_range(word) else fail mistake(line, "\"{word}\" isn't {length_form}, or {range_form}")
  (first, some(some(last)))
}

fn parse_range(word: Str) -> (Length, Amount)? {
  (from, some(to)) = word.cut_text("..") else return none
  (first, last) = (try lengths.parse(from), try lengths.parse(to))
  if first.unit == last.unit and first.amount < last.amount { (first, last.amount) } else { none }
}

fn read_length(line: Int, word: Str) -> Length {
  lengths.parse(word) else fail mistake(line, "\"{word}\" isn't {length_form}")
}

fn mistake(line: Int?, message: Str) -> Mistake { Mistake { file: :samples, line, message } }
