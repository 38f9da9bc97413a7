// Breaks measured words into lines, as a word processor does: each line takes words until the next
// one doesn't fit.

// `gap` is the space before the word, with its spacing. It's dropped at the start of a line.
pub data Word { gap: Int, width: Int }

// The words from `start` up to, but not including, `end`.
pub data Line { start: Int, end: Int }

// The width of the words from `start` to `last`, when they're set on one line.
pub spec fn span(words: [Word], start: Int, last: Int) -> Int {
  if not 0 <= start <= last < words.size { return 0 }
  if last == start {
    words[start].width
  } else {
    span(words, start, last - 1) + words[last].gap + words[last].width
  }
}

// Each word after the line's first fits, and the next one wouldn't.
pub spec fn is_filled(words: [Word], start: Int, end: Int, room: Int) -> Bool {
  0 <= start < end <= words.size
    and every last in start + 1..end { span(words, start, last) <= room }
    and (end == words.size or span(words, start, end) > room)
}

// A line takes its first word even if that's too wide.
pub fn line_end(words: [Word], start: Int, room: Int) -> Int {
  require 0 <= start < words.size
  claim is_filled(words, start, result, room)

  var end = start + 1, width = words[start].width
  while end < words.size {
    invariant start < end <= words.size and width == span(words, start, end - 1)

    width += words[end].gap + words[end].width
    if width > room { break }
    end += 1
  }

  end
}

// Returns the most room, up to `limit`, in which a filled line still can't take another word.
pub fn most_room(words: [Word], line: Line, limit: Int) -> Int {
  require 0 <= line.start < line.end <= words.size
  claim result
    == if line.end == words.size {
      limit
    } else {
      min(span(words, line.start, line.end) - 1, limit)
    }

  if line.end == words.size { return limit }
  var width = words[line.start].width
  for at in line.start + 1..line.end + 1 { width += words[at].gap + words[at].width }

  min(width - 1, limit)
}

// The lines hold the first `count` words, each once and in order.
pub spec fn covers(lines: [Line], count: Int) -> Bool {
  last = lines.last() else return count == 0
  lines[0].start == 0
    and last.end == count
    and every at in 1..lines.size { lines[at].start == lines[at - 1].end }
}

// Each line starts where the one above ends, so the ends say all that there is to say.
pub proof fn ends_decide(first: [Line], first_count: Int, second: [Line], second_count: Int) {
  require covers(first, first_count), covers(second, second_count)
  claim (first == second) == (first.map(line => line.end) == second.map(line => line.end))
}

pub fn break_lines(words: [Word], room: Int) -> List<Line> {
  claim every line in result { is_filled(words, line.start, line.end, room) }
  claim covers(result, words.size)

  var lines = List<Line>(), start = 0
  while start < words.size {
    end = line_end(words, start, room)
    lines.push(Line { start, end })
    start = end
  }

  lines
}
