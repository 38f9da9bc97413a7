// How text is set, as README.md and NOTES.md describe it. Only claims use these definitions, and
// they call none of the code in setter.stet, so a slip there can't change them too.
//
// Text is set in `font`, for comparison with `other`. To set it in one font alone, pass that twice.
part proofs/typesetting

import ./font { Font }
import ./glyphs { Glyph }
import ./lines { Line, Word }

// To a proof, a string is any bytes. These are the ones that a program can hold.
spec fn is_text(bytes: [u8]) -> Bool { is_utf8(bytes) and bytes.size <= 1 << 48 }

pub spec fn is_word(bytes: [u8]) -> Bool { is_text(bytes) and bytes.size > 0 }

pub spec fn has_glyph(font: Font, glyph: [u8]) -> Bool { is_text(glyph) and font.widths.has(glyph) }

pub spec fn can_write(font: Font, text: Str) -> Bool {
  every character in text.chars { has_glyph(font, "{character}") }
}

// A stand-in is never joined.
pub spec fn can_join(font: Font, other: Font, letters: Str) -> Bool {
  has_glyph(font, letters) and can_write(other, letters)
}

// The longest ligature of up to `length` characters that starts the text, or else one character.
pub spec fn longest_match(font: Font, other: Font, text: Str, length: Int) -> Str {
  decreases length
  claim result.char_count() <= 1 or has_glyph(font, result)

  if length <= 1 { return text.first_chars(1) }
  if can_join(font, other, text.first_chars(length)) { return text.first_chars(length) }
  longest_match(font, other, text, length - 1)
}

pub spec fn first_glyph(font: Font, other: Font, text: Str) -> Str {
  longest_match(font, other, text, text.char_count())
}

// Each ligature in the run is one of the font's.
pub spec fn is_set_in(font: Font, run: [Glyph]) -> Bool {
  every glyph in run { glyph.char_count() <= 1 or has_glyph(font, glyph) }
}

pub spec fn shaped(font: Font, other: Font, text: Str) -> [Glyph] {
  decreases text.size
  claim is_set_in(font, result)

  if not is_word(text) { return [] }
  glyph = first_glyph(font, other, text)
  [glyph] + shaped(font, other, text[glyph.size..])
}

pub spec fn is_stand_in(font: Font, other: Font, glyph: [u8]) -> Bool {
  glyph.char_count() <= 1 and not (has_glyph(font, glyph) and has_glyph(other, glyph))
}

pub spec fn width(font: Font, other: Font, glyph: [u8]) -> Int {
  opaque
  if has_glyph(font, glyph) { return font.widths[glyph] }
  if has_glyph(other, glyph) {
    return other.widths[glyph] * font.units_per_em / other.units_per_em
  }

  font.units_per_em / 2
}

// On the page, a stand-in is as wide in one font as in the other, to within a unit of the smaller
// em.
pub proof fn stand_ins_match(font: Font, other: Font, glyph: [u8]) {
  require is_stand_in(font, other, glyph)
  claim (
    width(font, other, glyph) * other.units_per_em - width(other, font, glyph) * font.units_per_em
  ).abs() < max(font.units_per_em, other.units_per_em)
}

pub spec fn spacing(font: Font, other: Font, left: [u8], right: [u8]) -> Int {
  opaque
  if not (is_text(left) and is_text(right)) { return 0 }
  if is_stand_in(font, other, left) or is_stand_in(font, other, right) { return 0 }
  font.kerning.between(left, right)
}

// The widths of the glyphs, and the spacing between each and the next.
pub spec fn run_width(font: Font, other: Font, run: [Glyph]) -> Int {
  last = run.last() else return 0
  before = run[..run.size - 1]
  run_width(font, other, before)
    + (if before.last() is some(left) { spacing(font, other, left, last) } else { 0 })
    + width(font, other, last)
}

pub spec fn word_width(font: Font, other: Font, word: Str) -> Int {
  run_width(font, other, shaped(font, other, word))
}

// The space before the word at `at`, with its spacing on both sides.
pub spec fn gap(font: Font, other: Font, words: [Text], at: Int) -> Int {
  if not 0 < at < words.size { return 0 }
  left = shaped(font, other, words[at - 1]).last() else return 0
  right = shaped(font, other, words[at]).first() else return 0
  spacing(font, other, left, " ") + width(font, other, " ") + spacing(font, other, " ", right)
}

pub spec fn shaped_line(font: Font, other: Font, words: [Text]) -> [Glyph] {
  claim is_set_in(font, result)

  last = words.last() else return []
  if words.size == 1 { return shaped(font, other, last) }
  shaped_line(font, other, words[..words.size - 1]) + [" "] + shaped(font, other, last)
}

// A paragraph, in a column that's `room` units wide.
pub spec data Page { font: Font, other: Font, words: List<Text>, room: Int }

// The width of the words from `start` to `last`, when they're set on one line.
pub spec fn Page.line_width(self, start: Int, last: Int) -> Int {
  opaque
  if not 0 <= start <= last < @words.size { return 0 }
  run_width(@font, @other, shaped_line(@font, @other, @words[start..last + 1]))
}

// A line that has the words from `start` up to `next` takes more, until one doesn't fit.
pub spec fn Page.line_end(self, start: Int, next: Int) -> Int {
  decreases @words.size - next
  claim result >= next

  if next >= @words.size or @line_width(start, next) > @room { return next }
  @line_end(start, next + 1)
}

// Where each line ends, from the one that begins at `start`.
pub spec fn Page.breaks(self, start: Int) -> [Int] {
  decreases @words.size - start

  if start >= @words.size { return [] }
  end = @line_end(start, start + 1)
  [end] + @breaks(end)
}
