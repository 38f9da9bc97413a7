// Why setting a paragraph only where its lines change finds every column in which it moves.
part of ranges

// The lines are filled in any room from `least` to `most`.
spec fn stay_filled(words: [Word], filled: [Line], least: Int, most: Int) -> Bool {
  least <= most and every line in filled {
    lines.is_filled(words, line.start, line.end, least)
      and (line.end == words.size or lines.span(words, line.start, line.end) > most)
  }
}

// From `first` on, a column's room only grows, and is within the limit until `widest_with` says.
proof fn room_stays_within(
  sample: Sample,
  em: UnitsPerEm,
  first: Column,
  column: Column,
  limit: Int,
) {
  require limit >= 0, first <= column <= sample.widest_with(limit, em)
  claim sample.room_in(first, em) <= sample.alone(column).room(em) <= limit
}

proof fn ends_agree(page: Page, broken: [Line], from: Int) {
  require lines.covers(broken, page.words.size), 0 <= from <= broken.size
  require every line in broken { 0 <= line.start < line.end <= page.words.size }
  decreases broken.size - from
  claim (page.breaks(if from == 0 { 0 } else { broken[from - 1].end })
      == broken[from..].map(line => line.end))
    == every at in from..broken.size {
      page.line_end(broken[at].start, broken[at].start + 1) == broken[at].end
    }

  if from < broken.size { ends_agree(page, broken, from + 1) }
}

// Each old line is what the old font would set from the start of a new one.
proof fn slips_decide(
  was: Page,
  now: Page,
  old_words: [Word],
  new_words: [Word],
  old_lines: [Line],
  new_lines: [Line],
) {
  require typesetting.are_measured(was.font, was.other, was.words, old_words)
  require typesetting.are_measured(now.font, now.other, now.words, new_words)
  require was.words.size == now.words.size, lines.covers(new_lines, new_words.size)
  require old_lines.size == new_lines.size
  require every at in 0..new_lines.size { old_lines[at].start == new_lines[at].start }
  require every line in old_lines { lines.is_filled(old_words, line.start, line.end, was.room) }
  require every line in new_lines { lines.is_filled(new_words, line.start, line.end, now.room) }
  claim (was.breaks(0) == now.breaks(0))
    == every at in 0..new_lines.size { old_lines[at].end == new_lines[at].end }

  typesetting.lines_break_as_defined(now, new_words, new_lines, 0)
  prove every line in old_lines { was.line_end(line.start, line.start + 1) == line.end } by {
    typesetting.line_ends_as_defined(was, old_words, line.start, line.start + 1, line.end)
  }

  ends_agree(was, new_lines, 0)
}

spec fn paragraph_moves_in(
  was: Font,
  now: Font,
  sample: Sample,
  words: [Text],
  column: Int,
) -> Bool {
  opaque
  sample.has_column(column) and not moves.breaks_alike(was, now, sample.alone(column), words)
}

spec fn is_layout_of(layout: Layout, was: Font, now: Font, sample: Sample, words: [Text]) -> Bool {
  layout.columns.first <= layout.columns.last and every column: Int {
    if layout.columns.first <= column <= layout.columns.last {
      paragraph_moves_in(was, now, sample, words, column) == not layout.slips.is_empty()
    }
  }
}

// The moves of each paragraph have been found, in the columns before the one that it's due in.
spec fn is_swept(moving: Columns, due: [Int], was: Font, now: Font, sample: Sample) -> Bool {
  due.size == sample.paragraphs.size
    and (every next in due { next >= sample.column.amount.units })
    and every column: Int {
      moving.has(column) == any at in 0..due.size {
        column < due[at]
          and paragraph_moves_in(was, now, sample, sample.paragraphs[at].words, column)
      }
    }
}

proof fn one_more_layout(
  moving_before: Columns,
  due_before: [Int],
  moving: Columns,
  due: [Int],
  was: Font,
  now: Font,
  sample: Sample,
  at: Int,
  layout: Layout,
) {
  require is_swept(moving_before, due_before, was, now, sample), 0 <= at < due_before.size
  require is_layout_of(layout, was, now, sample, sample.paragraphs[at].words)
  require due.size == due_before.size, due_before[at] == layout.columns.first
  require every each in 0..due.size {
    due[each] == if each == at { layout.columns.last + 1 } else { due_before[each] }
  }

  require every column: Int {
    moving.has(column)
      == (moving_before.has(column)
        or (not layout.slips.is_empty() and layout.columns.first <= column <= layout.columns.last))
  }

  claim is_swept(moving, due, was, now, sample)
}

proof fn all_is_swept(moving: Columns, due: [Int], was: Font, now: Font, sample: Sample) {
  require is_swept(moving, due, was, now, sample),
    every next in due { next > sample.columns().last }
  claim every column: Int { moving.has(column) == moves_in(was, now, sample, column) }
  claim moving.stretches.is_empty() == keeps_every_column(was, now, sample)

  if moving.stretches.first() is some(stretch) { prove moving.has(stretch.first) }
}

pub spec fn keeps_paragraph(was: Font, now: Font, sample: Sample, words: [Text]) -> Bool {
  every column: Int { not paragraph_moves_in(was, now, sample, words, column) }
}

// A paragraph breaks the same way in any sample that has its setting.
pub proof fn settings_decide(
  was: Font,
  now: Font,
  sample: Sample,
  other: Sample,
  paragraph: Paragraph,
) {
  require keeps_every_column(was, now, sample), sample.has_setting(other.setting_of(paragraph))
  claim keeps_paragraph(was, now, other, paragraph.words)

  prove every column: Int {
    not paragraph_moves_in(was, now, other, paragraph.words, column)
  } by {
    if other.has_column(column) {
      spec same = if other.is_range() { column } else { sample.column.amount.units }
      prove sample.has_column(same) and not moves_in(was, now, sample, same)
      prove sample.alone(same).room(was.units_per_em) == other.alone(column).room(was.units_per_em)
      prove sample.alone(same).room(now.units_per_em) == other.alone(column).room(now.units_per_em)
    }
  }
}
