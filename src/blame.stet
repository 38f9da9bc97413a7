// Counts the columns of a range in which a trace would name each change as a cause of a move.
//
// Explaining each line afresh would take too long, since every word starts and ends many. But no
// ligature joins a space, so what a word adds to a line's causes depends only on the word before
// it. That's worked out once, and a line's causes are the sum of its words'.
import ./causes
import ./changes { Change, happened }
import ./samples { Sample }
import ./setter { Setter }
import ./stretches { Columns, Counter, Stretch }

// A line of the build that the old font would end elsewhere. `last` is the first word that fits on
// it in only one of the fonts, and is pushed if that's the old one.
pub data Slip { start: Int, last: Int, is_pushed: Bool }

// `cause` is a position among a Blame's causes.
data Share { cause: Int, units: Int }

// What some text adds to the causes of a line, and to the units that its stand-ins were rescaled
// by.
data Part { shares: List<Share> = [], rescaled: Int = 0 }

// A word's part if it starts the line, and if it follows another word.
data WordParts { leading: Part, following: Part }

// All that the em's share of a slip depends on, apart from the column.
data Rescaling { units: Int, is_pushed: Bool }

// `changes` are positions among a Blame's counters. `units` is 0, except while a line is added up.
data Total { changes: List<Int>, units: Int = 0 }

pub type Blame {
  pub readonly was: read Setter,
  pub readonly now: read Setter,
  sample: read Sample,
  paragraphs: Map<Int, List<WordParts>> = Map(),  // This has only those that have moved.
  causes: Map<List<Change>, Total> = Map(),
  counters: Map<Change, Counter> = Map(),
  rescalings: Map<Rescaling, Columns> = Map(),  // This is empty unless the em has changed.
}
  claim @was.is_paired_with(@now)
  claim every change, _ in @counters { happened(change, @was.font, @now.font) }
  claim @rescalings.is_empty() or @was.font.units_per_em != @now.font.units_per_em

pub fn Blame.new(was: Setter, now: Setter, sample: Sample) -> Blame {
  proved require was.is_paired_with(now)

  Blame { was, now, sample }
}

// Stretches have to be added in the order of their first columns.
pub fn Blame.add(edit self, paragraph: Int, slips: [Slip], columns: Stretch) {
  claim identical(@was, old @was) and identical(@now, old @now)

  for slip in slips { @add_slip(paragraph, slip, columns) }
}

fn Blame.add_slip(edit self, paragraph: Int, slip: Slip, columns: Stretch) {
  if not @paragraphs.has(paragraph) {
    parts = @word_parts(@sample.paragraphs[paragraph].words)
    @paragraphs[paragraph] = parts
  }

  words = @paragraphs[paragraph][slip.start..slip.last + 1]
  var rescaling = Rescaling { units: 0, is_pushed: slip.is_pushed }
  for at, word in words {
    rescaling.units += word.in_place(at).rescaled
    for share in word.in_place(at).shares { @causes.value_at(share.cause).units += share.units }
  }

  if @was.font.units_per_em != @now.font.units_per_em {
    @rescalings.get_or_insert(rescaling, Columns()).add(columns)
  }

  for at, word in words {
    for share in word.in_place(at).shares {
      edit total = @causes.value_at(share.cause)
      if helps(total.units, slip.is_pushed) {
        for change in total.changes { @counters.value_at(change).add(columns) }
      }

      total.units = 0
    }
  }
}

pub fn Blame.counts(self) -> Map<Change, Int> {
  claim every change, _ in result { happened(change, @was.font, @now.font) }

  var counts = Map<Change, Int>()
  for change, counter in @counters {
    if counter.count > 0 { counts[change] = counter.count }
  }

  em_count = @em_count()
  if em_count > 0 {
    counts[:units_per_em(@was.font.units_per_em, @now.font.units_per_em)] = em_count
  }

  counts
}

fn helps(units: Int, is_pushed: Bool) -> Bool {
  if is_pushed { units > 0 } else { units < 0 }
}

fn Blame.em_count(self) -> Int {
  claim result == 0 or not @rescalings.is_empty()

  var blamed = List<Stretch>()
  for rescaling, columns in @rescalings {
    for stretch in columns.stretches { @find_em_columns(rescaling, stretch, edit blamed) }
  }

  blamed.sort_by_int(stretch => stretch.first)
  var counter = Counter()
  for stretch in blamed { counter.add(stretch) }
  counter.count
}

// The em's share of a slip is the room that was lost, and the rescaling. Each font's room is
// rounded down, so that can change sign many times in a stretch, which is halved until the sign is
// certain.
fn Blame.find_em_columns(self, rescaling: Rescaling, columns: Stretch, edit blamed: List<Stretch>) {
  Stretch { first, last } = columns
  (old_em, new_em) = (@was.font.units_per_em, @now.font.units_per_em)
  least = @sample.room_in(first, old_em) - @sample.room_in(last, new_em) + rescaling.units
  most = @sample.room_in(last, old_em) - @sample.room_in(first, new_em) + rescaling.units
  if helps(least, rescaling.is_pushed) != helps(most, rescaling.is_pushed) {
    middle = (first + last) / 2
    @find_em_columns(rescaling, Stretch { first, last: middle }, edit blamed)
    @find_em_columns(rescaling, Stretch { first: middle + 1, last }, edit blamed)
  } else if helps(least, rescaling.is_pushed) {
    blamed.push(columns)
  }
}

fn WordParts.in_place(self, at: Int) -> read Part {
  if at == 0 { @leading } else { @following }
}

fn Blame.word_parts(edit self, words: [Text]) -> List<WordParts> {
  var parts = List<WordParts>()
  for at in 0..words.size {
    leading = @part_of(words[at..at + 1])
    following = if parts.last() is some(before) {
      @part_of(words[at - 1..at + 1]).without(before.leading)
    } else {
      Part {}
    }

    parts.push(WordParts { leading, following })
  }

  parts
}

fn Blame.part_of(edit self, words: [Text]) -> Part {
  explanation = causes.explain(@was, @now, words)
  var shares = List<Share>()
  for cause in explanation.causes {
    var changes = List<Int>()
    for change in cause.changes {
      changes.push(@counters.position_or_insert(change, Counter()))
    }

    position = @causes.position_or_insert(cause.changes, Total { changes })
    shares.push(Share { cause: position, units: cause.units })
  }

  Part { shares, rescaled: explanation.rescaled }
}

fn Part.without(self, other: Part) -> Part {
  var rest = Map.of(@shares, share => (share.cause, share.units))
  for share in other.shares { rest.get_or_insert(share.cause, 0) -= share.units }
  Part {
    shares: rest.map((cause, units) => Share { cause, units }).filter(share => share.units != 0),
    rescaled: @rescaled - other.rescaled,
  }
}
