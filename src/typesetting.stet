// How text is set, as README.md and NOTES.md describe it. Only claims use these definitions, and
// they call none of the code in setter.stet, so a slip there can't change them too.
//
// Text is set in `font`, for comparison with `other`. To set it in one font alone, pass that twice.
import ./font { Font }
import ./glyphs { Glyph }

// To a proof, a string is any bytes. These are the ones that a program can hold.
spec fn has_glyph(font: Font, glyph: [u8]) -> Bool {
  is_utf8(glyph) and glyph.size <= 1 << 48 and font.widths.has(glyph)
}

pub spec fn can_write(font: Font, text: Str) -> Bool {
  every character in text.chars { has_glyph(font, "{character}") }
}

// A stand-in is never joined.
pub spec fn can_join(font: Font, other: Font, letters: Str) -> Bool {
  has_glyph(font, letters) and can_write(other, letters)
}

// The longest ligature of up to `length` characters that starts the text, or else one character.
pub spec fn longest_match(font: Font, other: Font, text: Str, length: Int) -> Str {
  decreases length

  if length <= 1 { return text.first_chars(1) }
  if can_join(font, other, text.first_chars(length)) { return text.first_chars(length) }
  longest_match(font, other, text, length - 1)
}

pub spec fn first_glyph(font: Font, other: Font, text: Str) -> Str {
  longest_match(font, other, text, text.char_count())
}

pub spec fn shaped(font: Font, other: Font, text: Str) -> [Glyph] {
  decreases text.size

  if text.size == 0 { return [] }
  glyph = first_glyph(font, other, text)
  [glyph] + shaped(font, other, text[glyph.size..])
}
