// Finds the columns of a range in which a sample moves, without trying each one. A paragraph keeps
// its lines until the column is wide enough for one of them to take another word, so it's only set
// again there.
import ./blame { Blame, Slip }
import ./changes { Change }
import ./font { UnitsPerEm }
import ./lines { Line, Word }
import ./samples { Sample, Unit }
import ./setter { Setter }
import ./stretches { Columns, Stretch }

pub data Summary {
  label: Text,
  unit: Unit,
  tried: Stretch,
  moving: Columns,
  blamed: Map<Change, Int>,  // In how many columns a trace would name each change as a cause.
}

// Returns none if no column moves.
pub fn summarize(was: Setter, now: Setter, sample: Sample) -> Summary? {
  proved require was.is_paired_with(now)

  paragraphs = sample.paragraphs.map(paragraph => Measured {
    old_words: was.measure(paragraph.words),
    new_words: now.measure(paragraph.words),
  })

  range = Range { sample, old_em: was.font.units_per_em, new_em: now.font.units_per_em }

  var blame = Blame(was, now, sample)

  // The paragraphs advance together, so that stretches are found in the order of their columns.
  var moving = Columns(), due = List.filled(paragraphs.size, sample.columns().first)
  while due.min() is some(column) and column <= sample.columns().last {
    for at, paragraph in paragraphs {
      if due[at] > column { continue }
      layout = range.lay_out(paragraph, column)
      if not layout.slips.is_empty() { moving.add(layout.columns) }
      for slip in layout.slips { blame.add(at, slip, layout.columns) }
      due[at] = layout.columns.last + 1
    }
  }

  if moving.stretches.is_empty() { return none }
  Summary {
    label: sample.label(),
    unit: sample.column.unit,
    tried: sample.columns(),
    moving,
    blamed: blame.counts(),
  }
}

type Range { sample: read Sample, old_em: UnitsPerEm, new_em: UnitsPerEm }

// A paragraph, in both fonts.
data Measured { old_words: List<Word>, new_words: List<Word> }

// In all these columns the build sets the same lines, and the old font would end each at the same
// word.
data Layout { columns: Stretch, slips: List<Slip> }

// A paragraph moves just if the old font would end one of its new lines at another word.
fn Range.lay_out(self, paragraph: Measured, column: Int) -> Layout {
  Measured { old_words, new_words } = paragraph
  widest = @sample.columns().last
  old_room = @sample.room_in(column, @old_em)
  var old_limit = @sample.room_in(widest, @old_em), new_limit = @sample.room_in(widest, @new_em)
  var slips = List<Slip>()
  for line in lines.break_lines(new_words, @sample.room_in(column, @new_em)) {
    old_line = Line { start: line.start, end: lines.line_end(old_words, line.start, old_room) }
    old_limit = lines.most_room(old_words, old_line, old_limit)
    new_limit = lines.most_room(new_words, line, new_limit)
    if old_line == line { continue }
    slips.push(Slip {
      start: line.start,
      last: min(old_line.end, line.end),
      is_pushed: line.end < old_line.end,
    })
  }

  last = min(@sample.widest_with(old_limit, @old_em), @sample.widest_with(new_limit, @new_em))
  Layout { columns: Stretch { first: column, last: min(last, widest) }, slips }
}
