// Sets a sample in two fonts, and traces each line that comes out differently.
import ./causes { Cause }
import ./changes { Change }
import ./font { Font }
import ./lines { Line, Word }
import ./samples { Sample }
import ./setter { Setter }
import ./typesetting { Page }

// A paragraph whose breaks moved. The lines that are the same in both fonts are left out.
pub data Reflow { paragraph: Int, was: List<OldLine>, now: List<NewLine> }

pub data OldLine { number: Int, text: Text }

// A line with no `shift` ends just where the old font would end it, if it started at the same word.
// It moved because the line above did.
pub data NewLine { number: Int, text: Text, shift: Shift? }

// Why a line ends somewhere else: `word` is the first that fits on it in only one of the fonts.
// An excess is how far that word's end is past the column's edge, so it fits if that's 0 or less.
// The causes add up to the difference between the two, and those that did most come first.
pub data Shift { word: Text, old_excess: Int, new_excess: Int, causes: List<Cause> }

// A paragraph, measured in one font.
type Galley { setter: read Setter, texts: [Text], words: List<Word>, room: Int }
  claim typesetting.are_measured(@setter.font, @setter.other, @texts, @words)

fn Galley.new(setter: Setter, sample: Sample, texts: [Text]) -> Galley {
  claim identical(result.page(), page_of(setter.font, setter.other, sample, texts))

  Galley {
    setter,
    texts,
    words: setter.measure(texts),
    room: sample.room(setter.font.units_per_em),
  }
}

spec fn Galley.page(self) -> Page {
  Page { font: @setter.font, other: @setter.other, words: @texts, room: @room }
}

fn Galley.break_lines(self) -> List<Line> {
  claim result.map(line => line.end) == @page().breaks(0)
  claim lines.covers(result, @words.size)
  claim every line in result { lines.is_filled(@words, line.start, line.end, @room) }

  broken = lines.break_lines(@words, @room)
  proof typesetting.lines_break_as_defined(@page(), @words, broken, 0)
  broken
}

fn Galley.excess(self, start: Int, last: Int) -> Int {
  @words[start].width + @words[start + 1..last + 1].sum(word => word.gap + word.width) - @room
}

pub spec fn page_of(font: Font, other: Font, sample: Sample, words: [Text]) -> Page {
  Page { font, other, words, room: sample.room(font.units_per_em) }
}

// Every paragraph of the sample breaks at the same words in both fonts.
pub spec fn sets_alike(was: Font, now: Font, sample: Sample) -> Bool {
  every paragraph in sample.paragraphs {
    page_of(was, now, sample, paragraph.words).breaks(0)
      == page_of(now, was, sample, paragraph.words).breaks(0)
  }
}

pub fn find(was: Setter, now: Setter, sample: Sample) -> List<Reflow> {
  proved require was.is_paired_with(now)
  claim result.is_empty() == sets_alike(was.font, now.font, sample)

  var reflows = List<Reflow>()
  for index, paragraph in sample.paragraphs {
    before = Galley.new(was, sample, paragraph.words)
    after = Galley.new(now, sample, paragraph.words)
    if compare(before, after, index + 1) is some(reflow) { reflows.push(reflow) }
  }

  reflows
}

fn compare(was: Galley, now: Galley, paragraph: Int) -> Reflow? {
  proved require was.setter.is_paired_with(now.setter)
  claim (result is none) == (was.page().breaks(0) == now.page().breaks(0))

  old_lines = was.break_lines()
  new_lines = now.break_lines()
  proof lines.ends_decide(old_lines, was.words.size, new_lines, now.words.size)
  if old_lines == new_lines { return none }

  unmoved = Set.of(old_lines).intersection(Set.of(new_lines))
  var reflow = Reflow { paragraph, was: [], now: [] }
  for index, line in old_lines {
    if unmoved.has(line) { continue }
    reflow.was.push(OldLine { number: index + 1, text: was.text_of(line) })
  }

  for index, line in new_lines {
    if unmoved.has(line) { continue }
    shift = trace_line(was, now, line)
    reflow.now.push(NewLine { number: index + 1, text: now.text_of(line), shift })
  }

  reflow
}

fn Galley.text_of(self, line: Line) -> Text { @texts[line.start..line.end].join(" ") }

fn trace_line(was: Galley, now: Galley, line: Line) -> Shift? {
  proved require was.setter.is_paired_with(now.setter)

  old_end = lines.line_end(was.words, line.start, was.room)
  if old_end == line.end { return none }

  last = min(old_end, line.end)
  var found = causes.explain(was.setter, now.setter, now.texts[line.start..last + 1])
  if was.room != now.room {
    change = Change.units_per_em(was.setter.font.units_per_em, now.setter.font.units_per_em)
    found.push(Cause { changes: [change], times: 1, units: was.room - now.room })
  }

  found.sort_by(cause => if line.end < old_end { -cause.units } else { cause.units })
  Shift {
    word: now.texts[last],
    old_excess: was.excess(line.start, last),
    new_excess: now.excess(line.start, last),
    causes: found,
  }
}
