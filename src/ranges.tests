import ./font { Font }
import ./sample_file
import ./sketches { Edit, Mark, SampleWord, Sketch, SmallSpacing, SmallWidth, font_of }
import ./moves

fn range_of(size: Str, unit: Unit, columns: Stretch, text: Str) -> Sample {
  sample_file.read("== Test | {size} | {unit.spell(columns)}\n{text}")[0]
}

fn moving_in(was: Font, now: Font, sample: Sample) -> Columns {
  summarize(Setter(was, now), Setter(now, was), sample)?.moving else Columns()
}

test "a hundred million columns are searched to the hundredth" {
  was = font_of("space 250; T 600; a 500", kerning: "T a -100")
  now = font_of("space 250; T 600; a 500", kerning: "T a -20")
  sample = range_of("10pt", :pt, Stretch { first: 1, last: 100_000_000 }, "Ta Ta Ta")
  expect moving_in(was, now, sample).stretches
    == [Stretch { first: 2250, last: 2409 }, Stretch { first: 3500, last: 3739 }]
  expect moving_in(was, was, sample).stretches.is_empty()
}

test "the largest and the smallest numbers don't overflow" {
  was = font_of("space 65535; a 65535", units_per_em: each(16, 16_384))
  now = font_of("space 0; a 0", kerning: "a space -32768", units_per_em: each(16, 16_384))
  all = Stretch { first: 1, last: 100_000_000 }
  sample = range_of(each("0.01pt", "1000000mm"), each(Unit.all), all, "a a")
  [stretch] = moving_in(was, now, sample).stretches else panic("one stretch")
  expect stretch.first == 1
  expect sample.alone(stretch.last).room(was.units_per_em) < 3 * 65_535
  expect stretch.last == all.last
    or sample.alone(stretch.last + 1).room(was.units_per_em) >= 3 * 65_535
}

// At these sizes a hundredth is a few font units, about one, or a fraction of one.
table Size | text: Str {
  small    | "0.07pt"
  medium   | "0.16pt"
  large    | "0.23mm"
}

type First = Int where 1 <= it <= 60
type Spread = Int where 1 <= it <= 120

data Trial {
  history: List<Edit>,
  edits: List<Edit>,
  more_words: [SampleWord; 6],
  size: Size,
  unit: Unit,
  first: First,
  spread: Spread,
}

fn Trial.sample(self) -> Sample {
  text = "a fi affia i ffi fia fa f\n\n{@more_words.map(word => word.name)[..].join(" ")}\n\ni"
  range_of(@size.text, @unit, Stretch { first: @first, last: @first + @spread }, text)
}

// Each column is read from a heading of its own.
fn Trial.written_out(self) -> List<Sample> {
  text = @sample().paragraphs.map(paragraph => paragraph.words.join(" ")).join("\n\n")
  columns = List.filled_by(@spread + 1, at => "{@unit.length(@first + at)}").join(" ")
  sample_file.read("== Test | {@size.text} | {columns}\n{text}")
}

test "a range moves in just the columns that would if they were written out" (trial: Trial) {
  sketch = Sketch {}.edited(trial.history)
  (was, now) = (sketch.font(), sketch.edited(trial.edits).font())
  var found = List<Int>()
  for stretch in moving_in(was, now, trial.sample()).stretches {
    for column in stretch.first..=stretch.last { found.push(column) }
  }

  expect found
    == trial.written_out()
      .filter(sample => not moves.find(Setter(was, now), Setter(now, was), sample).is_empty())
      .map(sample => sample.column.amount.units)
}

// Ligatures come and go beside each other and beside spaces, which are spaced against them.
data Shapes { widths: [SmallWidth?; 4], spacings: [(Mark, SmallSpacing, SmallSpacing); 3] }

fn Shapes.edits(self) -> List<Edit> {
  var edits = List<Edit>()
  for at, mark in [Mark.ff, Mark.ffi, Mark.fi, Mark.ia] {
    edits.push(if @widths[at] is some(width) { :set_width(mark, width) } else { :remove(mark) })
  }

  for (mark, before, after) in @spacings {
    edits += [:space_pair(:space, mark, before), :space_pair(mark, :space, after)]
  }

  edits
}

// The changes that the sample's trace names, other than as working against a move.
fn named_in(was: Font, now: Font, sample: Sample) -> Set<Change> {
  var named = Set<Change>()
  for reflow in moves.find(Setter(was, now), Setter(now, was), sample) {
    for shift in reflow.now.filter_map(line => line.shift) {
      for cause in shift.causes {
        if (cause.units > 0) == (shift.new_excess > 0) { named.extend(cause.changes) }
      }
    }
  }

  named
}

fn expect_blame_as_written_out(was: Font, now: Font, trial: Trial) {
  var expected = Map<Change, Int>()
  for sample in trial.written_out() {
    for change in named_in(was, now, sample) { expected.increment(change) }
  }

  summary = summarize(Setter(was, now), Setter(now, was), trial.sample())
  expect (summary?.blamed else Map()) == expected
}

test "a change is counted in just the columns whose own traces would blame it" (
  trial: Trial,
  shapes: [Shapes; 2],
) {
  sketch = Sketch {}.edited(trial.history)
  was = sketch.edited(shapes[0].edits()).font()
  now = sketch.edited(shapes[each(0, 1)].edits() + trial.edits).font()
  expect_blame_as_written_out(was, now, trial)
}

// With ems this close, rounding decides whether the em has a share, and on which side. Without an
// a, more of the text is stand-ins.
test "so is a change of em, however small" (trial: Trial, lacks_a: Bool) {
  (old_em, new_em) = each((16, 17), (18, 17), (32, 16))
  was = Sketch { units_per_em: old_em }.edited(trial.history)
  var now = Sketch { ..was, units_per_em: new_em }.edited(trial.edits)
  if lacks_a { now = now.edited([:remove(:a)]) }
  expect_blame_as_written_out(was.font(), now.font(), trial)
}
