// Small fonts for tests. A Sketch is a plain model of a font, and shares no logic with the program.
import ./font { Font }
import ./release { Release }
import ./sample_file
import ./samples { Sample }
import ./tables

// Builds a font from tables whose rows are separated by semicolons.
pub fn font_of(
  widths: Str,
  ligatures: Str = "",
  kerning: Str = "",
  units_per_em: Int = 1000,
) -> Font {
  all_widths = tables.read_widths(widths.replace(";", "\n"), ligatures.replace(";", "\n"))
  Font {
    units_per_em,
    widths: all_widths,
    kerning: tables.read_kerning(kerning.replace(";", "\n"), all_widths),
  }
}

// The versions count from 1. If no samples are given, the releases were saved without any.
pub fn releases_of(fonts: [Font], saved: [List<Sample>] = []) -> List<Release> {
  var releases = List<Release>()
  for at, font in fonts {
    releases.push(Release { version: "{at + 1}", font, samples: saved.get(at) })
  }

  releases
}

// There are few glyphs, so that generated rules often overlap. They're in the order of their text.
pub table Mark | text: Str | spelling: Str {
  space        | " "       | "space"
  a            | "a"       | "a"
  f            | "f"       | "f"
  ff           | "ff"      | "f_f"
  ffi          | "ffi"     | "f_f_i"
  fi           | "fi"      | "f_i"
  i            | "i"       | "i"
  ia           | "ia"      | "i_a"
}

pub type Group = round | straight
pub type Side = glyph(Mark) | group(Group)
pub type SmallWidth = Int where 0 <= it <= 12
pub type SmallSpacing = Int where -6 <= it <= 6

pub type Edit =
  | set_width(Mark, SmallWidth)
  | remove(Mark)
  | group_left(Mark, Group)
  | group_right(Mark, Group)
  | set_rule(Side, Side, SmallSpacing)
  | space_pair(Mark, Mark, SmallSpacing)
  | set_em(is_large: Bool)

pub data Sketch {
  units_per_em: Int = 16,
  widths: Map<Mark, Int> = Map.of_pairs([(:space, 3), (:a, 5), (:f, 4), (:i, 2), (:fi, 5)]),
  left_groups: Map<Mark, Group> = Map.of_pairs([(:a, :round), (:f, :straight)]),
  right_groups: Map<Mark, Group> = Map.of_pairs([(:a, :round), (:i, :straight)]),
  rules: Map<(Side, Side), Int> = Map(),
}

pub fn Sketch.edited(self, edits: [Edit]) -> Sketch {
  var next = copy self
  for step in edits {
    match step {
      :set_width(mark, width) => next.widths[mark] = width
      :remove(mark) => { next.widths.swap_remove(mark) }
      :group_left(mark, group) => next.left_groups[mark] = group
      :group_right(mark, group) => next.right_groups[mark] = group
      :set_rule(left, right, spacing) => next.rules[(left, right)] = spacing
      :space_pair(left, right, spacing) => next.rules[(:glyph(left), :glyph(right))] = spacing
      :set_em(is_large) => next.units_per_em = if is_large { 20 } else { 16 }
    }
  }

  next
}

// A ligature goes when one of its characters does.
pub fn Sketch.has(self, mark: Mark) -> Bool {
  @widths.has(mark)
    and Mark.all.all(
      part => part.text.size > 1 or not mark.text.contains(part.text) or @widths.has(part)
    )
}

pub fn Sketch.marks(self) -> List<Mark> { Mark.all.filter(mark => @has(mark)) }

pub fn Sketch.spacing(self, left: Mark, right: Mark) -> Int {
  for first in sides_of(left, @left_groups) {
    for second in sides_of(right, @right_groups) {
      if @rules.get((first, second)) is some(spacing) { return spacing }
    }
  }

  0
}

fn sides_of(mark: Mark, groups: Map<Mark, Group>) -> List<Side> {
  var sides: List<Side> = [:glyph(mark)]
  if groups.get(mark) is some(group) { sides.push(:group(group)) }
  sides
}

// The same spacing, with a rule for each pair and no groups.
pub fn Sketch.ungrouped(self) -> Sketch {
  var flat = Sketch { ..self, left_groups: Map(), right_groups: Map(), rules: Map() }
  for left in Mark.all {
    for right in Mark.all {
      flat.rules[(:glyph(left), :glyph(right))] = @spacing(left, right)
    }
  }

  flat
}

// Writes the sketch out as tables, and has the program read them.
pub fn Sketch.font(self) -> Font {
  (widths, ligatures, kerning) = @tables()
  font_of(widths, ligatures, kerning, @units_per_em)
}

// The widths, the ligatures and the kerning, with a line for each row.
pub fn Sketch.tables(self) -> (Text, Text, Text) {
  var widths = "", ligatures = "", kerning = ""
  for mark in @marks() {
    row = "{mark.spelling} {@widths[mark]}\n"
    if mark.text.size == 1 { widths += row } else { ligatures += row }
  }

  for group in Group.all {
    kerning += "left @{group.name} = {@members(@left_groups, group)}\n"
    kerning += "right @{group.name} = {@members(@right_groups, group)}\n"
  }

  for (left, right), spacing in @rules {
    if @spell(left) is some(first) and @spell(right) is some(second) {
      kerning += "{first} {second} {spacing}\n"
    }
  }

  (widths, ligatures, kerning)
}

fn Sketch.members(self, groups: Map<Mark, Group>, group: Group) -> Text {
  @marks().filter(mark => groups.get(mark) == group).map(mark => mark.spelling).join(" ")
}

fn Sketch.spell(self, side: Side) -> Text? {
  match side {
    :glyph(mark) => if @has(mark) { "{mark.spelling}" } else { none }
    :group(group) => "@{group.name}"
  }
}

pub fn sample_of(words: Str, room: Int, units_per_em: Int = 1000) -> Sample {
  sample_file.read("== Test | {units_per_em}pt | {room}pt\n{words}")[0]
}

// No sketch has an x.
pub type SampleWord = a | f | i | fa | fi | ffi | fia | affia | ifff | axa
pub type WholePoints = Int where 1 <= it <= 60

// A glyph, by where its text starts in the line. A stand-in has no mark.
pub data Placed { at: Int, mark: Mark? }

pub fn Sketch.place(self, text: Str, other: Sketch) -> List<Placed> {
  var run = List<Placed>(), at = 0
  while at < text.size {
    usable =
      @marks().filter(mark => text[at..].starts_with(mark.text) and other.can_write(mark.text))
    longest = usable.max_by(mark => mark.text.size)
    run.push(Placed { at, mark: longest })
    at += if longest is some(mark) { mark.text.size } else { 1 }
  }

  run
}

// Measures a whole line of text at once.
pub fn Sketch.measure(self, text: Str, other: Sketch) -> Int {
  var total = 0, previous: Mark? = none
  for placed in @place(text, other) {
    if placed.mark is some(mark) {
      total += @widths[mark]
      if previous is some(left) { total += @spacing(left, mark) }
    } else {
      total += @stand_in_width(text[placed.at..placed.at + 1], other)
    }

    previous = placed.mark
  }

  total
}

pub fn Sketch.can_write(self, text: Str) -> Bool {
  text.char_list().all(letter => @marks().any(part => part.text == "{letter}"))
}

fn Sketch.stand_in_width(self, letter: Str, other: Sketch) -> Int {
  for mark in Mark.all {
    if mark.text == letter and @has(mark) { return @widths[mark] }
    if mark.text == letter and other.has(mark) {
      return other.widths[mark] * @units_per_em / other.units_per_em
    }
  }

  @units_per_em / 2
}

// Sets words in 16pt type, and returns each line's text by the position of its first word.
pub fn Sketch.set(self, words: [Text], column: Int, other: Sketch) -> List<(Int, Text)> {
  var lines = List<(Int, Text)>()
  for at, word in words {
    if edit lines.last() is some(line) {
      longer = "{line.1} {word}"
      if @measure(longer, other) * 16 <= column * @units_per_em {
        line.1 = longer
        continue
      }
    }

    lines.push((at, word))
  }

  lines
}
