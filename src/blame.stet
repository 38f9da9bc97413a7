// Counts the columns of a range in which a trace would name each change as a cause of a move.
//
// Explaining each line afresh would take too long, since every word starts and ends many. But no
// ligature joins a space, so what a word adds to a line's causes depends only on the word before
// it. That's worked out once, and a line's causes are the sum of its words'.
import ./causes
import ./changes { Change }
import ./samples { Sample }
import ./setter { Setter }
import ./stretches { Counter, Stretch }

// A line of the build that the old font would end elsewhere. `last` is the first word that fits on
// it in only one of the fonts, and is pushed if that's the old one.
pub data Slip { start: Int, last: Int, is_pushed: Bool }

// `cause` is a position among a Blame's causes.
data Share { cause: Int, units: Int }

// What a word adds to the causes of a line, if it starts the line and if it follows another word.
data Shares { leading: List<Share>, following: List<Share> }

// `changes` are positions among a Blame's counters. `units` is 0, except while a line is added up.
data Total { changes: List<Int>, units: Int = 0 }

pub type Blame {
  was: read Setter,
  now: read Setter,
  sample: read Sample,
  paragraphs: Map<Int, List<Shares>> = Map(),  // This has only those that have moved.
  causes: Map<List<Change>, Total> = Map(),
  counters: Map<Change, Counter> = Map(),
}
  claim @was.is_paired_with(@now)

pub fn Blame.new(was: Setter, now: Setter, sample: Sample) -> Blame {
  proved require was.is_paired_with(now)

  Blame { was, now, sample }
}

// Stretches have to be added in the order of their first columns.
pub fn Blame.add(edit self, paragraph: Int, slip: Slip, columns: Stretch) {
  if not @paragraphs.has(paragraph) {
    shares = @share_out(@sample.paragraphs[paragraph].words)
    @paragraphs[paragraph] = shares
  }

  words = @paragraphs[paragraph][slip.start..slip.last + 1]
  for at, word in words {
    for share in word.in_place(at) { @causes.value_at(share.cause).units += share.units }
  }

  for at, word in words {
    for share in word.in_place(at) {
      edit total = @causes.value_at(share.cause)
      if slip.is_helped_by(total.units) {
        for change in total.changes { @counters.value_at(change).add(columns) }
      }

      total.units = 0
    }
  }
}

pub fn Blame.counts(self) -> Map<Change, Int> {
  var counts = Map<Change, Int>()
  for change, counter in @counters {
    if counter.count > 0 { counts[change] = counter.count }
  }

  counts
}

fn Slip.is_helped_by(self, units: Int) -> Bool {
  if @is_pushed { units > 0 } else { units < 0 }
}

fn Shares.in_place(self, at: Int) -> [Share] {
  if at == 0 { @leading } else { @following }
}

fn Blame.share_out(edit self, words: [Text]) -> List<Shares> {
  var shares = List<Shares>()
  for at in 0..words.size {
    leading = @shares_of(words[at..at + 1])
    following = if shares.last() is some(before) {
      without(@shares_of(words[at - 1..at + 1]), before.leading)
    } else {
      []
    }

    shares.push(Shares { leading, following })
  }

  shares
}

fn Blame.shares_of(edit self, words: [Text]) -> List<Share> {
  var shares = List<Share>()
  for cause in causes.explain(@was, @now, words).causes {
    var changes = List<Int>()
    for change in cause.changes {
      changes.push(@counters.position_or_insert(change, Counter()))
    }

    position = @causes.position_or_insert(cause.changes, Total { changes })
    shares.push(Share { cause: position, units: cause.units })
  }

  shares
}

fn without(whole: [Share], part: [Share]) -> List<Share> {
  var rest = Map.of(whole, share => (share.cause, share.units))
  for share in part { rest.get_or_insert(share.cause, 0) -= share.units }
  rest.map((cause, units) => Share { cause, units }).filter(share => share.units != 0)
}
