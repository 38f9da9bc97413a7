import ./sketches { Edit, Mark, Placed, SampleWord, Sketch, font_of }

fn causes_of(was: Font, now: Font, text: Str) -> List<Cause> {
  explain(Setter.new(was, now), Setter.new(now, was), text.words().map(word => "{word}")).causes
}

const letters = "space 250; a 500; f 300; i 200; l 210"

test "each width and pair is counted as often as it's used, and unused ones aren't blamed" {
  was = font_of(letters, kerning: "a space -10")
  now = font_of("space 250; a 503; f 300; i 200; l 999", kerning: "a space -30; l a 5")
  expect causes_of(was, now, "a fa a") == [
    Cause { changes: [:width("a", 500, 503)], times: 3, units: 9 },
    Cause { changes: [:spacing("a", " ", -10, -30)], times: 2, units: -40 },
  ]
}

test "a ligature answers for the letters that it replaces, and the spacing around them" {
  apart = font_of(letters, kerning: "a f -1; f i -2; i a -4")
  joined = font_of(letters, "f_i 480", "a f -1; f i -2; i a -4; f_i a -10")
  expect causes_of(apart, joined, "afia")
    == [Cause { changes: [:added("fi")], times: 1, units: -23 }]
  expect causes_of(joined, apart, "afia")
    == [Cause { changes: [:removed("fi")], times: 1, units: 23 }]
}

test "a letter inside a ligature isn't blamed for its own width" {
  was = font_of(letters, "f_i 480")
  now = font_of(letters.replace("f 300", "f 350"), "f_i 480")
  expect causes_of(was, now, "fia").is_empty()
}

test "ligatures are blamed one by one, unless they touch" {
  was = font_of(letters)
  now = font_of(letters, "f_i 480; f_l 515")
  expect causes_of(was, now, "fi fl") == [
    Cause { changes: [:added("fi")], times: 1, units: -20 },
    Cause { changes: [:added("fl")], times: 1, units: 5 },
  ]
  expect causes_of(was, now, "fifl")
    == [Cause { changes: [:added("fi"), :added("fl")], times: 1, units: -15 }]
}

test "a longer ligature is blamed for displacing a shorter one" {
  was = font_of(letters, "f_f 580")
  now = font_of(letters, "f_f 580; f_f_i 770")
  expect causes_of(was, now, "ffi") == [Cause { changes: [:added("ffi")], times: 1, units: -10 }]
}

// Every use of a changed width or pair is one entry, and so is every stretch of changed ligatures.
fn plain_entries(was: Sketch, now: Sketch, text: Str) -> List<(List<Change>, Int)> {
  (old_run, new_run) = (was.place(text, now), now.place(text, was))
  var entries = List<(List<Change>, Int)>()
  for index, placed in new_run {
    mark = placed.mark else continue
    if not was.has(mark) { continue }
    (before, after) = (was.widths[mark], now.widths[mark])
    entries.push(([:width(mark.text, before, after)], after - before))
    if new_run.get(index - 1)?.mark is some(left) and was.has(left) {
      (apart, closer) = (was.spacing(left, mark), now.spacing(left, mark))
      entries.push(([:spacing(left.text, mark.text, apart, closer)], closer - apart))
    }
  }

  // A stretch ends with a glyph that both runs have in the same place, or with the line.
  var start = 0
  ends = new_run.filter(placed => old_run.has(placed)).map(placed => placed.at + 1) + [text.size]
  for end in ends {
    var ligatures = List<Change>()
    for at in start..end {
      if mark_at(old_run, at) is some(gone) and not now.has(gone) {
        ligatures.push_unique(:removed(gone.text))
      }

      if mark_at(new_run, at) is some(come) and not was.has(come) {
        ligatures.push_unique(:added(come.text))
      }
    }

    entries.push(
      (
        ligatures,
        old_price(new_run, start, end, was, now) - old_price(old_run, start, end, was, now),
      )
    )
    start = end
  }

  entries
}

fn mark_at(run: [Placed], at: Int) -> Mark? { try run.first_where(placed => placed.at == at)?.mark }

// What the glyphs that start in a range add to the line, by the old numbers wherever there are any.
fn old_price(run: [Placed], start: Int, end: Int, was: Sketch, now: Sketch) -> Int {
  var total = 0
  for index, placed in run {
    mark = placed.mark else continue
    if not start <= placed.at < end { continue }
    total += if was.has(mark) { was.widths[mark] } else { now.widths[mark] }
    if run.get(index - 1)?.mark is some(left) {
      total += if was.has(left) and was.has(mark) {
        was.spacing(left, mark)
      } else {
        now.spacing(left, mark)
      }
    }
  }

  total
}

test "each cause has the count and the units that a plain ledger gives it" (
  history: List<Edit>,
  edits: List<Edit>,
  more_words: List<SampleWord>,
) {
  ligatures: List<Edit> =
    each([], [:remove(:fi), :set_width(:ia, 6)], [:set_width(:ff, 7), :set_width(:ffi, 9)])
  first = Sketch {}.edited(history)
  second = first.edited(ligatures + edits)
  (was, now) = if each(true, false) { (first, second) } else { (second, first) }
  text = (SampleWord.all + more_words).map(word => "{word.name}").join(" ") + " fifia iaffi"
  entries = plain_entries(was, now, text).filter(((_, units)) => units != 0)
  var expected = Set<Cause>()
  for changes, uses in entries.group_by(entry => entry.0) {
    units = uses.sum(entry => entry.1)
    if units != 0 { expected.add(Cause { changes, times: uses.size, units }) }
  }

  expect Set.of(causes_of(was.font(), now.font(), text)) == expected
}
