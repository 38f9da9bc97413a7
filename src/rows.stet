// What the plain tables have in common: rows of words, comments and mistakes.
import ./glyphs { Glyph }

// A file of a build.
pub table File | file_name: Str {
  font         | "font.txt"
  widths       | "widths.txt"
  ligatures    | "ligatures.txt"
  kerning      | "kerning.txt"
  samples      | "samples.txt"
}

pub data Mistake { file: File, line: Int?, message: Text }

pub fn Mistake.describe(self) -> Text {
  line = @line else return "{@file.file_name}: {@message}"
  "{@file.file_name}:{line}: {@message}"
}

pub data Row { file: File, line: Int, words: List<Str> }

// Splits at any system's line ends, and drops the byte-order mark that some editors add.
pub fn lines(text: Str) -> List<Str> {
  text.trim_prefix("\u{feff}").lines().flat_map(line => line.split('\r').list())
}

// A comment starts with `//`, since `#` is a character that fonts have.
pub fn split(file: File, text: Str) -> List<Row> {
  var rows = List<Row>()
  for index, line in lines(text) {
    var words = line.words().list()
    if words.find_where(word => word.starts_with("//")) is some(at) { words.truncate(at) }
    if not words.is_empty() { rows.push(Row { file, line: index + 1, words }) }
  }

  rows
}

pub fn Row.mistake(self, message: Str) -> Mistake { Mistake { file: @file, line: @line, message } }

pub fn Row.glyph(self, word: Str) -> Glyph {
  glyphs.parse(word)
    else fail @mistake("\"{word}\" isn't a glyph: write one as A, U+00C4, space or f_i")
}

pub fn Row.number(self, word: Str, low: Int, high: Int) -> Int {
  claim if succeeds { low <= result <= high }

  if word.to_int() is some(number) and low <= number <= high { return number }
  fail @mistake("\"{word}\" isn't a whole number from {low} to {high}")
}
