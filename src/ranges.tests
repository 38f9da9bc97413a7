import ./font { Font }
import ./sketches { Edit, SampleWord, Sketch, font_of }
import ./moves
import ./samples { Unit }

fn range_of(size: Str, unit: Unit, columns: Stretch, text: Str) -> Sample {
  samples.read("== Test | {size} | {unit.spell(columns)}\n{text}")[0]
}

fn moving_in(was: Font, now: Font, sample: Sample) -> Columns {
  summarize(Setter(was, now), Setter(now, was), sample)?.moving else Columns()
}

test "a hundred million columns are searched to the hundredth" {
  was = font_of("space 250; T 600; a 500", kerning: "T a -100")
  now = font_of("space 250; T 600; a 500", kerning: "T a -20")
  sample = range_of("10pt", :pt, Stretch { first: 1, last: 100_000_000 }, "Ta Ta Ta")
  expect moving_in(was, now, sample).stretches
    == [Stretch { first: 2250, last: 2409 }, Stretch { first: 3500, last: 3739 }]
  expect moving_in(was, was, sample).stretches.is_empty()
}

test "the largest and the smallest numbers don't overflow" {
  was = font_of("space 65535; a 65535", units_per_em: each(16, 16_384))
  now = font_of("space 0; a 0", kerning: "a space -32768", units_per_em: each(16, 16_384))
  all = Stretch { first: 1, last: 100_000_000 }
  sample = range_of(each("0.01pt", "1000000mm"), each(Unit.all), all, "a a")
  [stretch] = moving_in(was, now, sample).stretches else panic("one stretch")
  expect stretch.first == 1
  expect sample.alone(stretch.last).room(was.units_per_em) < 3 * 65_535
  expect stretch.last == all.last
    or sample.alone(stretch.last + 1).room(was.units_per_em) >= 3 * 65_535
}

// At these sizes a hundredth is a few font units, about one, or a fraction of one.
table Size | text: Str {
  small    | "0.07pt"
  medium   | "0.16pt"
  large    | "0.23mm"
}

type First = Int where 1 <= it <= 60
type Spread = Int where 1 <= it <= 120

data Trial {
  history: List<Edit>,
  edits: List<Edit>,
  more_words: [SampleWord; 6],
  size: Size,
  unit: Unit,
  first: First,
  spread: Spread,
}

fn Trial.sample(self) -> Sample {
  text = "a fi affia i ffi fia fa f\n\n{@more_words.map(word => word.name)[..].join(" ")}\n\ni"
  range_of(@size.text, @unit, Stretch { first: @first, last: @first + @spread }, text)
}

// Each column is read from a heading of its own.
fn Trial.written_out(self) -> List<Sample> {
  text = @sample().paragraphs.map(paragraph => paragraph.words.join(" ")).join("\n\n")
  columns = List.filled_by(@spread + 1, at => "{@unit.length(@first + at)}").join(" ")
  samples.read("== Test | {@size.text} | {columns}\n{text}")
}

test "a range moves in just the columns that would if they were written out" (trial: Trial) {
  sketch = Sketch {}.edited(trial.history)
  (was, now) = (sketch.font(), sketch.edited(trial.edits).font())
  var found = List<Int>()
  for stretch in moving_in(was, now, trial.sample()).stretches {
    for column in stretch.first..=stretch.last { found.push(column) }
  }

  expect found
    == trial.written_out()
      .filter(sample => not moves.find(Setter(was, now), Setter(now, was), sample).is_empty())
      .map(sample => sample.column.amount.units)
}
