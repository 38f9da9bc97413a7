// Sets a sample in two fonts, and traces each line that comes out differently.
import ./causes { Cause }
import ./changes { Change }
import ./lines { Line, Word }
import ./samples { Sample }
import ./setter { Setter }

// A paragraph whose breaks moved. The lines that are the same in both fonts are left out.
pub data Reflow { paragraph: Int, was: List<OldLine>, now: List<NewLine> }

pub data OldLine { number: Int, text: Text }

// A line with no `shift` ends just where the old font would end it, if it started at the same word.
// It moved because the line above did.
pub data NewLine { number: Int, text: Text, shift: Shift? }

// Why a line ends somewhere else: `word` is the first that fits on it in only one of the fonts.
// An excess is how far that word's end is past the column's edge, so it fits if that's 0 or less.
// The causes add up to the difference between the two, and those that did most come first.
pub data Shift { word: Text, old_excess: Int, new_excess: Int, causes: List<Cause> }

// A paragraph, measured in one font.
type Galley { setter: read Setter, words: List<Word>, room: Int }

fn Galley.new(setter: Setter, sample: Sample, words: [Text]) -> Galley {
  Galley { setter, words: setter.measure(words), room: sample.room(setter.font.units_per_em) }
}

fn Galley.excess(self, start: Int, last: Int) -> Int {
  @words[start].width + @words[start + 1..last + 1].sum(word => word.gap + word.width) - @room
}

// Every paragraph of the sample breaks at the same words in both fonts.
pub spec fn sets_alike(was: Setter, now: Setter, sample: Sample) -> Bool {
  every paragraph in sample.paragraphs {
    lines.break_lines(was.measure(paragraph.words), sample.room(was.font.units_per_em))
      == lines.break_lines(now.measure(paragraph.words), sample.room(now.font.units_per_em))
  }
}

pub fn find(was: Setter, now: Setter, sample: Sample) -> List<Reflow> {
  claim result.is_empty() == sets_alike(was, now, sample)

  var reflows = List<Reflow>()
  for index, paragraph in sample.paragraphs {
    before = Galley.new(was, sample, paragraph.words)
    after = Galley.new(now, sample, paragraph.words)
    if compare(before, after, paragraph.words, index + 1) is some(reflow) { reflows.push(reflow) }
  }

  reflows
}

fn compare(was: Galley, now: Galley, words: [Text], paragraph: Int) -> Reflow? {
  claim (result is none)
    == (lines.break_lines(was.words, was.room) == lines.break_lines(now.words, now.room))

  old_lines = lines.break_lines(was.words, was.room)
  new_lines = lines.break_lines(now.words, now.room)
  if old_lines == new_lines { return none }

  unmoved = Set.of(old_lines).intersection(Set.of(new_lines))
  var reflow = Reflow { paragraph, was: [], now: [] }
  for index, line in old_lines {
    if unmoved.has(line) { continue }
    reflow.was.push(OldLine { number: index + 1, text: text_of(line, words) })
  }

  for index, line in new_lines {
    if unmoved.has(line) { continue }
    shift = trace_line(was, now, words, line)
    reflow.now.push(NewLine { number: index + 1, text: text_of(line, words), shift })
  }

  reflow
}

fn text_of(line: Line, words: [Text]) -> Text { words[line.start..line.end].join(" ") }

fn trace_line(was: Galley, now: Galley, words: [Text], line: Line) -> Shift? {
  old_end = lines.line_end(was.words, line.start, was.room)
  if old_end == line.end { return none }

  last = min(old_end, line.end)
  var found = causes.explain(was.setter, now.setter, words[line.start..last + 1])
  if was.room != now.room {
    change = Change.units_per_em(was.setter.font.units_per_em, now.setter.font.units_per_em)
    found.push(Cause { changes: [change], times: 1, units: was.room - now.room })
  }

  found.sort_by(cause => if line.end < old_end { -cause.units } else { cause.units })
  Shift {
    word: words[last],
    old_excess: was.excess(line.start, last),
    new_excess: now.excess(line.start, last),
    causes: found,
  }
}
