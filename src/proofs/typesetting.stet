// Why measuring each word once, and breaking lines by those numbers, sets a page as defined.
part of typesetting

pub spec fn are_measured(font: Font, other: Font, words: [Text], measured: [Word]) -> Bool {
  measured.size == words.size and every at, word in measured {
    is_word(words[at])
      and word.width == word_width(font, other, words[at])
      and word.gap == gap(font, other, words, at)
  }
}

proof fn joined_runs(font: Font, other: Font, first: [Glyph], second: [Glyph]) {
  require first.size > 0, second.size > 0
  decreases second.size
  claim run_width(font, other, first + second)
    == run_width(font, other, first)
      + spacing(font, other, first[first.size - 1], second[0])
      + run_width(font, other, second)

  if second.size > 1 { joined_runs(font, other, first, second[..second.size - 1]) }
}

proof fn one_more_word(page: Page, start: Int, last: Int) {
  require 0 <= start < last < page.words.size,
    is_word(page.words[last - 1]),
    is_word(page.words[last])
  claim page.line_width(start, last)
    == page.line_width(start, last - 1)
      + gap(page.font, page.other, page.words, last)
      + word_width(page.font, page.other, page.words[last])

  before = shaped_line(page.font, page.other, page.words[start..last])
  word = shaped(page.font, page.other, page.words[last])
  joined_runs(page.font, page.other, before + [" "], word)
}

pub proof fn words_add_up(page: Page, measured: [Word], start: Int, last: Int) {
  require are_measured(page.font, page.other, page.words, measured)
  require 0 <= start <= last < measured.size
  decreases last - start
  claim lines.span(measured, start, last) == page.line_width(start, last)

  if start < last {
    words_add_up(page, measured, start, last - 1)
    one_more_word(page, start, last)
  }
}

pub proof fn line_ends_as_defined(page: Page, measured: [Word], start: Int, next: Int, end: Int) {
  require are_measured(page.font, page.other, page.words, measured)
  require lines.is_filled(measured, start, end, page.room), start < next <= end
  decreases end - next
  claim page.line_end(start, next) == end

  if next < measured.size { words_add_up(page, measured, start, next) }
  if next < end { line_ends_as_defined(page, measured, start, next + 1, end) }
}

pub proof fn lines_break_as_defined(page: Page, measured: [Word], broken: [Line], from: Int) {
  require are_measured(page.font, page.other, page.words, measured)
  require lines.covers(broken, measured.size), 0 <= from <= broken.size
  require every line in broken { lines.is_filled(measured, line.start, line.end, page.room) }
  decreases broken.size - from
  claim page.breaks(if from == 0 { 0 } else { broken[from - 1].end })
    == broken[from..].map(line => line.end)

  if broken.get(from) is some(line) {
    line_ends_as_defined(page, measured, line.start, line.start + 1, line.end)
    lines_break_as_defined(page, measured, broken, from + 1)
  }
}
