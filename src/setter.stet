// Turns words into glyphs, and measures them.
import ./font { Font }
import ./glyphs { Glyph }
import ./lines { Word }
import ./typesetting

// Sets text in `font`, for comparison with `other`.
//
// A customer's program takes a missing character from some fallback font, which can't be known
// here. So a character that either font lacks is set as a stand-in, which is equally wide in both
// and is never spaced or joined. It moves no break, and the text around it is still compared.
pub type Setter { pub readonly font: read Font, pub readonly other: read Font, longest_glyph: Int }
  claim every glyph, _ in @font.widths { glyph.char_count() <= @longest_glyph }

pub fn Setter.new(font: Font, other: Font) -> Setter {
  claim identical(result.font, font) and identical(result.other, other)

  Setter {
    font,
    other,
    longest_glyph: font.widths.map((glyph, _) => glyph.char_count()).max() else 1,
  }
}

pub spec fn Setter.is_paired_with(self, partner: Setter) -> Bool {
  identical(@font, partner.other) and identical(@other, partner.font)
}

pub fn Setter.is_stand_in(self, glyph: Glyph) -> Bool {
  not (@font.widths.has(glyph) and @other.widths.has(glyph)) and not glyphs.is_ligature(glyph)
}

// Works from the left, and takes the longest ligature at each place.
pub fn Setter.shape(self, word: Str) -> List<Glyph> {
  claim result == typesetting.shaped(@font, @other, word)

  var shaped = List<Glyph>(), rest = word
  while not rest.is_empty() {
    invariant shaped + typesetting.shaped(@font, @other, rest)
      == typesetting.shaped(@font, @other, word)

    glyph = @first_glyph(rest)
    shaped.push(glyph)
    rest = rest[glyph.size..]
  }

  shaped
}

pub fn Setter.shape_line(self, words: [Text]) -> List<Glyph> {
  claim result == typesetting.shaped_line(@font, @other, words)

  var run = List<Glyph>()
  for at, word in words {
    if at > 0 { run.push(glyphs.space) }
    run.append(@shape(word))
  }

  run
}

fn Setter.first_glyph(self, text: Str) -> Glyph {
  claim result == typesetting.first_glyph(@font, @other, text)

  for length in reverse 2..=@longest_glyph {
    joined = text.first_chars(length)
    if @font.widths.has(joined) and @other.has_characters(joined) { return joined }
  }

  text.first_chars(1)
}

// A stand-in takes the same share of the em as in the other font, or half if neither has it.
pub fn Setter.width(self, glyph: Glyph) -> Int {
  claim result == typesetting.width(@font, @other, glyph)

  if @font.widths.get(glyph) is some(width) { return width }
  borrowed = @other.widths.get(glyph) else return @font.units_per_em / 2
  borrowed * @font.units_per_em / @other.units_per_em
}

pub fn Setter.spacing(self, left: Glyph, right: Glyph) -> Int {
  claim result == typesetting.spacing(@font, @other, left, right)

  if @is_stand_in(left) or @is_stand_in(right) { 0 } else { @font.kerning.between(left, right) }
}

// Returns how much the glyph at `at` adds to a run: its width, and the spacing before it.
pub fn Setter.advance(self, run: [Glyph], at: Int) -> Int {
  claim result
    == typesetting.run_width(@font, @other, run[..at + 1])
      - typesetting.run_width(@font, @other, run[..at])

  @width(run[at]) + if at > 0 { @spacing(run[at - 1], run[at]) } else { 0 }
}

pub fn Setter.measure(self, words: [Text]) -> List<Word> {
  require words.all(word => not word.is_empty())
  claim typesetting.are_measured(@font, @other, words, result)

  var measured = List<Word>(), previous: Glyph? = none
  for done, word in words {
    invariant previous
      == if done == 0 { none } else { typesetting.shaped(@font, @other, words[done - 1]).last() }

    run = @shape(word)
    var gap = 0, width = 0
    if previous is some(last) {
      gap = @spacing(last, glyphs.space) + @width(glyphs.space) + @spacing(glyphs.space, run[0])
    }

    for at in 0..run.size {
      invariant width == typesetting.run_width(@font, @other, run[..at])

      width += @advance(run, at)
    }

    measured.push(Word { gap, width })
    previous = run.last()
  }

  measured
}
