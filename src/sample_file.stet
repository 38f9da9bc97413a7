// Reads a build's samples.txt. Samples that come from the archive are checked by saved_samples.stet
// instead, so this can be made stricter without locking out a shipped release.
import unicode
import ./lengths { Amount, Length }
import ./rows { Mistake }
import ./samples { Paragraph, Sample }

// A heading, and the text below it.
type Section {
  line: Int,
  title: Text,
  size: Length,
  columns: List<(Length, Amount?)>,  // A range has its end too.
  paragraphs: List<Paragraph> = [],
}

const heading_form = "a heading such as \"== Title | 10pt | 60mm 85mm\""

// Returns a sample for each column or range of each heading.
pub fn read(text: Str) -> List<Sample> {
  claim if succeeds {
    every sample in result {
      every at, paragraph in sample.paragraphs { paragraph.number == at + 1 }
    }
  }

  var sections = List<Section>(), is_in_paragraph = false
  for index, line in rows.lines(text) {
    trimmed = unicode.trim_where(line, is_invisible)
    if trimmed.strip_prefix("==") is some(heading) {
      sections.push(read_heading(index + 1, heading))
      is_in_paragraph = false
    } else if trimmed.is_empty() {
      is_in_paragraph = false
    } else {
      edit section = sections.last() else fail mistake(index + 1, "expected {heading_form}")
      if ends_like_heading(line) {
        fail mistake(index + 1, "this line ends like a heading, but doesn't begin with \"==\"")
      }

      if not is_in_paragraph {
        section.paragraphs.push(Paragraph { number: section.paragraphs.size + 1, words: [] })
      }

      edit paragraph = section.paragraphs[section.paragraphs.size - 1]
      for word in line.words() { paragraph.words.push(word) }
      is_in_paragraph = true
    }
  }

  // With no samples, any change in spacing would pass as a fix.
  if sections.is_empty() { fail mistake(none, "there are no samples") }
  var samples = List<Sample>()
  for section in sections {
    Section { line, title, size, columns, paragraphs } = section
    if paragraphs.is_empty() { fail mistake(line, "this sample has no text") }
    for (column, range_end) in columns {
      samples.push(Sample(title, size, column, range_end, paragraphs))
    }
  }

  samples
}

const braille_blank = '\u{2800}'

// Joining files or pasting text can leave these anywhere.
fn is_invisible(character: Char) -> Bool {
  character.is_space()
    or unicode.category(character) is :control
    or unicode.is_default_ignorable(character)
    or character is '\u{fff9}'..='\u{fffc}'
    or character == braille_blank
}

// The words that a reader sees: an invisible character is either a gap or nothing.
fn visible_words(text: Str) -> List<Text> {
  var seen = ""
  for character in text.chars {
    if character.is_space() or character == braille_blank {
      seen.push(' ')
    } else if not is_invisible(character) {
      seen.push_char(character)
    }
  }

  seen.words().map(word => "{word}")
}

// If such a line were text, the paragraphs below it would be set in the wrong column.
fn ends_like_heading(line: Str) -> Bool {
  [_, .., size, last] = line.split('|').list() else return false
  columns = visible_words(last)
  lengths.parse(visible_words(size).join(" ")) is not none
    and not columns.is_empty()
    and columns.all(word => lengths.parse(word) is not none or parse_range(word) is not none)
}

fn read_heading(line: Int, heading: Str) -> Section {
  [title, size, columns] =
    heading.split('|').list() else fail mistake(line, "expected {heading_form}")
  if title.is_blank() or columns.is_blank() { fail mistake(line, "expected {heading_form}") }
  Section {
    line,
    title: title.words().list().join(" "),
    size: read_length(line, size.trim()),
    columns: columns.words().list().map(word => read_columns(line, word)),
  }
}

const length_form = "a length from 0.01 to 1000000, such as 9.5pt or 60mm"
const range_form = "a range of them in one unit, narrowest first, such as 60mm..120mm"

fn read_columns(line: Int, word: Str) -> (Length, Amount?) {
  if not word.contains("..") { return (read_length(line, word), none) }
  (first, last) =
    parse_range(word) else fail mistake(line, "\"{word}\" isn't {length_form}, or {range_form}")
  (first, some(last))
}

fn parse_range(word: Str) -> (Length, Amount)? {
  (from, some(to)) = word.cut_text("..") else return none
  (first, last) = (try lengths.parse(from), try lengths.parse(to))
  if first.unit == last.unit and first.amount < last.amount { (first, last.amount) } else { none }
}

fn read_length(line: Int, word: Str) -> Length {
  lengths.parse(word) else fail mistake(line, "\"{word}\" isn't {length_form}")
}

fn mistake(line: Int?, message: Str) -> Mistake { Mistake { file: :samples, line, message } }
