// Sets a sample in two fonts, and traces each line that comes out differently.
import ./causes { Cause }
import ./changes { Change }
import ./font { Font }
import ./lines { Line, Word }
import ./samples { Paragraph, Sample }
import ./setter { Setter }
import ./typesetting { Page }

// A paragraph whose breaks moved. The lines that are the same in both fonts are left out.
pub data Reflow { paragraph: Int, was: List<OldLine>, now: List<NewLine> }

pub data OldLine { number: Int, text: Text }

// A line has a new start if no old line began at that word, so it moved because the line above did.
// With no `shift`, it ends just where the old font would end it, if it started at the same word.
pub data NewLine { number: Int, text: Text, has_new_start: Bool, shift: Shift? }

// Why a line ends somewhere else: `word` is the first that fits on it in only one of the fonts.
// An excess is how far that word's end is past the column's edge, so it fits if that's 0 or less.
// The causes add up to the difference between the two, and those that did most come first.
pub data Shift { word: Text, old_excess: Int, new_excess: Int, causes: List<Cause> }

// A paragraph, measured in one font.
type Galley { setter: read Setter, texts: [Text], words: List<Word>, room: Int }
  claim typesetting.are_measured(@setter.font, @setter.other, @texts, @words)

fn Galley.new(setter: Setter, sample: Sample, texts: [Text]) -> Galley {
  claim identical(result.page(), page_of(setter.font, setter.other, sample, texts))

  Galley {
    setter,
    texts,
    words: setter.measure(texts),
    room: sample.room(setter.font.units_per_em),
  }
}

spec fn Galley.page(self) -> Page {
  Page { font: @setter.font, other: @setter.other, words: @texts, room: @room }
}

fn Galley.break_lines(self) -> List<Line> {
  claim result.map(line => line.end) == @page().breaks(0)
  claim lines.covers(result, @words.size)
  claim every line in result { lines.is_filled(@words, line.start, line.end, @room) }

  broken = lines.break_lines(@words, @room)
  proof typesetting.lines_break_as_defined(@page(), @words, broken, 0)
  broken
}

fn Galley.excess(self, start: Int, last: Int) -> Int {
  proved require 0 <= start <= last < @words.size
  claim result == lines.span(@words, start, last) - @room

  @words[start].width + @words[start + 1..last + 1].sum(word => word.gap + word.width) - @room
}

pub spec fn page_of(font: Font, other: Font, sample: Sample, words: [Text]) -> Page {
  Page { font, other, words, room: sample.room(font.units_per_em) }
}

pub spec fn breaks_alike(was: Font, now: Font, sample: Sample, words: [Text]) -> Bool {
  page_of(was, now, sample, words).breaks(0) == page_of(now, was, sample, words).breaks(0)
}

// Every paragraph of the sample breaks at the same words in both fonts. This is for one column, and
// ranges.stet defines the same for a range.
pub spec fn sets_alike(was: Font, now: Font, sample: Sample) -> Bool {
  every paragraph in sample.paragraphs { breaks_alike(was, now, sample, paragraph.words) }
}

// The causes are real changes, each with its own share. A change of em changes the room, and
// the stand-ins' units.
spec fn accounts_for(found: [Cause], was: Page, now: Page, words: [Text]) -> Bool {
  opaque
  runs = causes.runs_of(was.font, now.font, words)
  runs.are_all_named(found) and every cause in found {
    if cause.changes is [change] and change is :units_per_em(_, _) {
      changes.happened(change, was.font, now.font)
        and cause.times == 1
        and cause.units == was.room - now.room + causes.rescaling(was.font, now.font, runs.new_run)
    } else {
      runs.is_fair(cause)
    }
  }
}

// The shift says why the line from `start` ends at `end`, and not where the old font would end it.
spec fn explains(shift: Shift?, was: Page, now: Page, start: Int, end: Int) -> Bool {
  opaque
  old_end = was.line_end(start, start + 1)
  given = shift else return old_end == end
  last = min(old_end, end)
  0 <= start <= last < now.words.size
    and given.word == now.words[last]
    and given.old_excess == was.line_width(start, last) - was.room
    and given.new_excess == now.line_width(start, last) - now.room
    and (given.old_excess > 0) != (given.new_excess > 0)
    and given.causes.sum(cause => cause.units) == given.new_excess - given.old_excess
    and accounts_for(given.causes, was, now, now.words[start..last + 1])
}

spec fn is_explained(line: NewLine, was: Page, now: Page) -> Bool {
  ends = now.breaks(0)
  if not 1 <= line.number <= ends.size { return false }
  start = if line.number == 1 { 0 } else { ends[line.number - 2] }
  line.has_new_start == (start > 0 and not was.breaks(0).has(start))
    and explains(line.shift, was, now, start, ends[line.number - 1])
}

// Each line that ends at a new break is listed, and each that's listed is explained.
spec fn traces_paragraph(moved: [NewLine], was: Page, now: Page) -> Bool {
  opaque
  (every line in moved { is_explained(line, was, now) }) and every index, end in now.breaks(0) {
    was.breaks(0).has(end) or any line in moved { line.number == index + 1 }
  }
}

spec fn is_reflow_of(
  reflow: Reflow,
  was: Font,
  now: Font,
  sample: Sample,
  paragraph: Paragraph,
) -> Bool {
  opaque
  Paragraph { number, words } = paragraph
  reflow.paragraph == number
    and traces_paragraph(
      reflow.now,
      page_of(was, now, sample, words),
      page_of(now, was, sample, words),
    )
}

// The paragraphs that break differently are listed, and each is traced.
pub spec fn traces_sample(reflows: [Reflow], was: Font, now: Font, sample: Sample) -> Bool {
  opaque
  (every reflow in reflows {
    any paragraph in sample.paragraphs { is_reflow_of(reflow, was, now, sample, paragraph) }
  })
    and every paragraph in sample.paragraphs {
      breaks_alike(was, now, sample, paragraph.words)
        or any reflow in reflows { is_reflow_of(reflow, was, now, sample, paragraph) }
    }
}

// One paragraph in two fonts, whose columns differ only if their ems do.
spec fn are_paired(was: Galley, now: Galley) -> Bool {
  was.setter.is_paired_with(now.setter)
    and was.texts == now.texts
    and (was.room == now.room or was.setter.font.units_per_em != now.setter.font.units_per_em)
}

pub fn find(was: Setter, now: Setter, sample: Sample) -> List<Reflow> {
  proved require was.is_paired_with(now)
  claim result.is_empty() == sets_alike(was.font, now.font, sample)
  claim traces_sample(result, was.font, now.font, sample)

  var reflows = List<Reflow>()
  for done, paragraph in sample.paragraphs {
    invariant every each in sample.paragraphs[..done] {
      breaks_alike(was.font, now.font, sample, each.words)
        or any reflow in reflows { is_reflow_of(reflow, was.font, now.font, sample, each) }
    }

    before = Galley.new(was, sample, paragraph.words)
    after = Galley.new(now, sample, paragraph.words)
    if compare(before, after, paragraph.number) is some(reflow) { reflows.push(reflow) }
  }

  reflows
}

fn compare(was: Galley, now: Galley, paragraph: Int) -> Reflow? {
  proved require are_paired(was, now)
  claim if result is some(reflow) {
    reflow.paragraph == paragraph and traces_paragraph(reflow.now, was.page(), now.page())
  }

  claim (result is none) == (was.page().breaks(0) == now.page().breaks(0))

  old_lines = was.break_lines()
  new_lines = now.break_lines()
  proof lines.ends_decide(old_lines, was.words.size, new_lines, now.words.size)
  if old_lines == new_lines { return none }

  unmoved = Set.of(old_lines).intersection(Set.of(new_lines))
  old_ends = Set.of(old_lines.map(line => line.end))
  var reflow = Reflow { paragraph, was: [], now: [] }
  for index, line in old_lines {
    if unmoved.has(line) { continue }
    reflow.was.push(OldLine { number: index + 1, text: was.text_of(line) })
  }

  for index, line in new_lines {
    invariant every listed in reflow.now { is_explained(listed, was.page(), now.page()) }
    invariant every done in 0..index {
      old_lines.has(new_lines[done]) or any listed in reflow.now { listed.number == done + 1 }
    }

    if unmoved.has(line) { continue }
    reflow.now.push(NewLine {
      number: index + 1,
      text: now.text_of(line),
      has_new_start: line.start > 0 and not old_ends.has(line.start),
      shift: trace_line(was, now, line),
    })
  }

  reflow
}

fn Galley.text_of(self, line: Line) -> Text { @texts[line.start..line.end].join(" ") }

fn trace_line(was: Galley, now: Galley, line: Line) -> Shift? {
  proved require are_paired(was, now) and lines.is_filled(now.words, line.start, line.end, now.room)
  claim explains(result, was.page(), now.page(), line.start, line.end)

  old_end = lines.line_end(was.words, line.start, was.room)
  proof typesetting.line_ends_as_defined(was.page(), was.words, line.start, line.start + 1, old_end)
  if old_end == line.end { return none }

  last = min(old_end, line.end)
  proof typesetting.words_add_up(was.page(), was.words, line.start, last)
  proof typesetting.words_add_up(now.page(), now.words, line.start, last)
  explanation = causes.explain(was.setter, now.setter, now.texts[line.start..last + 1])
  var found = take explanation.causes
  em_units = was.room - now.room + explanation.rescaled
  if em_units != 0 {
    change = Change.units_per_em(was.setter.font.units_per_em, now.setter.font.units_per_em)
    found.push(Cause { changes: [change], times: 1, units: em_units })
  }

  found.sort_by(cause => if line.end < old_end { -cause.units } else { cause.units })
  Shift {
    word: now.texts[last],
    old_excess: was.excess(line.start, last),
    new_excess: now.excess(line.start, last),
    causes: found,
  }
}
