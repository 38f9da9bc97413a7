// Why adding characters to a font moves nothing in text that doesn't use them.
part of outlook

// `now` is `was`, with at most some new characters and their pairs.
spec fn extends(was: Font, now: Font) -> Bool {
  verdicts.keeps_widths(was, now)
    and every glyph, _ in now.widths { was.widths.has(glyph) or glyph.char_count() <= 1 }
    and every left, _ in was.widths {
      every right, _ in was.widths {
        was.kerning.between(left, right) == now.kerning.between(left, right)
      }
    }
}

spec fn has_nothing_new(was: Font, now: Font, text: Str) -> Bool {
  verdicts.adds_nothing(was, now) or typesetting.can_write(was, text)
}

proof fn only_characters_are_added(was: Font, now: Font, found: [Change]) {
  require every change: Change { found.has(change) == changes.happened(change, was, now) }
  require every change in found { is_new_character(change) }
  claim extends(was, now)
  claim if found.is_empty() { verdicts.adds_nothing(was, now) }

  verdicts.breaking_changes_are_found(was, now, found)
  prove every glyph, _ in now.widths { was.widths.has(glyph) or found.has(:added(glyph)) }
  prove every left, _ in was.widths {
    every right, _ in was.widths {
      was.kerning.between(left, right) == now.kerning.between(left, right)
        or found.has(
          :spacing(left, right, was.kerning.between(left, right), now.kerning.between(left, right))
        )
    }
  }
}

proof fn parts_can_be_written(font: Font, text: Str, at: Int) {
  require is_utf8(text), text.is_boundary(at), typesetting.can_write(font, text)
  claim typesetting.can_write(font, text[..at]) and typesetting.can_write(font, text[at..])

  utf8_chars_cut(text, at)
  prove text.char_list() == text[..at].char_list() + text[at..].char_list()
}

proof fn one_character_is_a_glyph(font: Font, text: Str) {
  require is_utf8(text), text.char_count() == 1, typesetting.can_write(font, text)
  claim typesetting.has_glyph(font, text)
}

// The glyph is in both fonts, or else it's a character that's in neither.
spec fn is_unaffected(was: Font, now: Font, glyph: [u8]) -> Bool {
  typesetting.has_glyph(was, glyph)
    or (not typesetting.has_glyph(now, glyph) and glyph.char_count() <= 1)
}

proof fn matched_alike(was: Font, now: Font, text: Str, length: Int) {
  require extends(was, now), is_utf8(text), has_nothing_new(was, now, text)
  require text.size > 0, length <= text.char_count()
  decreases length
  claim typesetting.longest_match(was, was, text, length)
    == typesetting.longest_match(now, now, text, length)
  claim is_unaffected(was, now, typesetting.longest_match(was, was, text, length))

  start = text.first_chars(max(length, 1))
  if length <= 1 and typesetting.can_write(was, text) { one_character_is_a_glyph(was, start) }

  if length > 1 {
    prove typesetting.can_join(was, was, start) == typesetting.can_join(now, now, start)
    matched_alike(was, now, text, length - 1)
  }
}

proof fn shaped_alike(was: Font, now: Font, text: Str) {
  require extends(was, now), has_nothing_new(was, now, text)
  decreases text.size
  claim typesetting.shaped(was, was, text) == typesetting.shaped(now, now, text)
  claim every glyph in typesetting.shaped(was, was, text) { is_unaffected(was, now, glyph) }

  if typesetting.is_word(text) {
    matched_alike(was, now, text, text.char_count())
    end = typesetting.first_glyph(was, was, text).size
    utf8_chars_cut(text, end)
    if typesetting.can_write(was, text) { parts_can_be_written(was, text, end) }
    shaped_alike(was, now, text[end..])
  }
}

proof fn pair_alike(was: Font, now: Font, left: [u8], right: [u8]) {
  require extends(was, now), is_unaffected(was, now, left), is_unaffected(was, now, right)
  claim typesetting.width(was, was, right) == typesetting.width(now, now, right)
  claim typesetting.spacing(was, was, left, right) == typesetting.spacing(now, now, left, right)
}

proof fn run_alike(was: Font, now: Font, run: [Glyph]) {
  require extends(was, now), every glyph in run { is_unaffected(was, now, glyph) }
  decreases run.size
  claim typesetting.run_width(was, was, run) == typesetting.run_width(now, now, run)

  if run.size > 0 {
    pair_alike(was, now, run[max(run.size - 2, 0)], run[run.size - 1])
    run_alike(was, now, run[..run.size - 1])
  }
}

proof fn line_alike(was: Font, now: Font, words: [Text]) {
  require extends(was, now), is_unaffected(was, now, " ")
  require every word in words { has_nothing_new(was, now, word) }
  decreases words.size
  claim typesetting.shaped_line(was, was, words) == typesetting.shaped_line(now, now, words)
  claim every glyph in typesetting.shaped_line(was, was, words) { is_unaffected(was, now, glyph) }

  if words.last() is some(last) {
    shaped_alike(was, now, last)
    line_alike(was, now, words[..words.size - 1])
  }
}

spec fn have_equal_widths(first: Page, second: Page) -> Bool {
  first.room == second.room
    and first.words.size == second.words.size
    and every last in 0..first.words.size {
      every start in 0..last + 1 {
        first.line_width(start, last) == second.line_width(start, last)
      }
    }
}

proof fn breaks_alike(first: Page, second: Page, start: Int) {
  require have_equal_widths(first, second), 0 <= start
  decreases first.words.size - start
  claim first.breaks(start) == second.breaks(start)

  if start < first.words.size {
    breaks_alike(first, second, first.line_end(start, start + 1))
  }
}

proof fn paragraph_alike(was: Font, now: Font, document: Sample, words: [Text]) {
  require extends(was, now), is_unaffected(was, now, " ")
  require every word in words { has_nothing_new(was, now, word) }

  spec before = moves.page_of(was, was, document, words)
  spec after = moves.page_of(now, now, document, words)
  claim before.breaks(0) == after.breaks(0)

  prove every last in 0..words.size {
    every start in 0..last + 1 {
      before.line_width(start, last) == after.line_width(start, last)
    }
  } by {
    line_alike(was, now, words[start..last + 1])
    run_alike(was, now, typesetting.shaped_line(was, was, words[start..last + 1]))
  }

  breaks_alike(before, after, 0)
}
