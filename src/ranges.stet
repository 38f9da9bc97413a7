// Finds the columns of a range in which a sample moves, without trying each one. A paragraph keeps
// its lines until the column is wide enough for one of them to take another word, so it's only set
// again there.
part proofs/ranges

import ./blame { Blame, Slip }
import ./changes { Change }
import ./font { Font, UnitsPerEm }
import ./lengths { Column, Unit }
import ./lines { Line, Word }
import ./moves
import ./samples { Paragraph, Sample }
import ./setter { Setter }
import ./stretches { Columns, Stretch }
import ./typesetting { Page }

pub data Summary {
  label: Text,
  unit: Unit,
  tried: Stretch,
  moving: Columns,
  blamed: Map<Change, Int>,  // In how many columns a trace would name each change as a cause.
}

// The column is one of the sample's, and would move if it were written out by itself.
pub spec fn moves_in(was: Font, now: Font, sample: Sample, column: Int) -> Bool {
  sample.has_column(column) and not moves.sets_alike(was, now, sample.alone(column))
}

pub spec fn keeps_every_column(was: Font, now: Font, sample: Sample) -> Bool {
  every column: Int { not moves_in(was, now, sample, column) }
}

// The summary has just the columns that move, and names only changes that really happened.
pub spec fn is_summary_of(summary: Summary, was: Font, now: Font, sample: Sample) -> Bool {
  summary.unit == sample.column.unit
    and (every column: Int {
      summary.moving.has(column) == moves_in(was, now, sample, column)
    })
    and every change, _ in summary.blamed { changes.happened(change, was, now) }
}

// Returns none if no column moves.
pub fn summarize(was: Setter, now: Setter, sample: Sample) -> Summary? {
  proved require was.is_paired_with(now)
  claim (result is none) == keeps_every_column(was.font, now.font, sample)
  claim if result is some(summary) { is_summary_of(summary, was.font, now.font, sample) }

  passages = sample.paragraphs.map(paragraph => Passage(was, now, sample, paragraph.words))
  var moving = Columns(), blame = Blame(was, now, sample)

  // The paragraphs advance together, so that stretches are found in the order of their columns.
  var due = List.filled(passages.size, sample.columns().first)
  while due.min() is some(column) and column <= sample.columns().last {
    // Each paragraph's moves have been found, up to the column in which it's due to be set again.
    invariant is_swept(moving, due, was.font, now.font, sample)

    for at, passage in passages {
      if due[at] > column { continue }
      layout = passage.lay_out(column)
      spec (moving_before, due_before) = (moving, due)
      if not layout.slips.is_empty() { moving.add(layout.columns) }
      blame.add(at, layout.slips, layout.columns)
      due[at] = layout.columns.last + 1
      proof one_more_layout(
        moving_before, due_before, moving, due, was.font, now.font, sample, at, layout,
      )
    }
  }

  proof all_is_swept(moving, due, was.font, now.font, sample)
  if moving.stretches.is_empty() { return none }
  Summary {
    label: sample.label(),
    unit: sample.column.unit,
    tried: sample.columns(),
    moving,
    blamed: blame.counts(),
  }
}

// A paragraph of a sample, measured in both fonts.
type Passage {
  was: read Font,
  now: read Font,
  sample: read Sample,
  texts: [Text],
  old_words: List<Word>,
  new_words: List<Word>,
}
  claim typesetting.are_measured(@was, @now, @texts, @old_words)
  claim typesetting.are_measured(@now, @was, @texts, @new_words)

fn Passage.new(was: Setter, now: Setter, sample: Sample, texts: [Text]) -> Passage {
  proved require was.is_paired_with(now)
  claim identical(result.was, was.font) and identical(result.now, now.font)
  claim result.sample == sample and result.texts == texts

  Passage {
    was: was.font,
    now: now.font,
    sample,
    texts,
    old_words: was.measure(texts),
    new_words: now.measure(texts),
  }
}

// In all these columns the build sets the same lines, and the old font would end each at the same
// word.
data Layout { columns: Stretch, slips: List<Slip> }

// A paragraph moves just if the old font would end one of its new lines at another word.
fn Passage.lay_out(self, column: Column) -> Layout {
  proved require @sample.has_column(column)
  claim result.columns.first == column and is_layout_of(result, @was, @now, @sample, @texts)

  (old_em, new_em) = (@was.units_per_em, @now.units_per_em)
  (old_room, new_room) = (@sample.room_in(column, old_em), @sample.room_in(column, new_em))
  widest = @sample.columns().last
  var old_limit = @sample.room_in(widest, old_em), new_limit = @sample.room_in(widest, new_em)
  var slips = List<Slip>()
  new_lines = lines.break_lines(@new_words, new_room)
  spec var old_lines = List<Line>()
  for done, line in new_lines {
    invariant old_lines.size == done
      and every at in 0..done { old_lines[at].start == new_lines[at].start }
    invariant slips.is_empty() == every at in 0..done { old_lines[at].end == new_lines[at].end }
    invariant stay_filled(@old_words, old_lines, old_room, old_limit)
    invariant stay_filled(@new_words, new_lines[..done], new_room, new_limit)

    old_line = Line { start: line.start, end: lines.line_end(@old_words, line.start, old_room) }
    spec old_lines = old_lines + [old_line]
    old_limit = lines.most_room(@old_words, old_line, old_limit)
    new_limit = lines.most_room(@new_words, line, new_limit)
    if old_line == line { continue }
    slips.push(Slip {
      start: line.start,
      last: min(old_line.end, line.end),
      is_pushed: line.end < old_line.end,
    })
  }

  last =
    min(widest, min(@sample.widest_with(old_limit, old_em), @sample.widest_with(new_limit, new_em)))
  prove every each in column..last + 1 {
    slips.is_empty() == moves.breaks_alike(@was, @now, @sample.alone(each), @texts)
  } by {
    spec was = moves.page_of(@was, @now, @sample.alone(each), @texts)
    spec now = moves.page_of(@now, @was, @sample.alone(each), @texts)
    room_stays_within(@sample, old_em, column, each, old_limit)
    room_stays_within(@sample, new_em, column, each, new_limit)
    slips_decide(was, now, @old_words, @new_words, old_lines, new_lines)
  }

  Layout { columns: Stretch { first: column, last }, slips }
}
