// The measurements of a font, in whole font units.
import json { Json }
import ./glyphs { Glyph }
import ./kerning { Kerning }
import ./typesetting

// These ranges are all that an OpenType file can hold.
pub type UnitsPerEm = Int where 16 <= it <= 16_384
pub type Width = Int where 0 <= it <= 65_535

pub data Font {
  units_per_em: UnitsPerEm,
  widths: Map<Glyph, Width>,  // This has both the characters and the ligatures.
  kerning: Kerning,
}

pub Font is Json

pub fn Font.has_characters(self, text: Str) -> Bool {
  claim result == typesetting.can_write(self, text)

  glyphs.characters(text).all(character => @widths.has(character))
}
