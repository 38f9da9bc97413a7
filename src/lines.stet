// Breaks measured words into lines, as a word processor does: each line takes words until the next
// one doesn't fit.

// `gap` is the space before the word, with its spacing. It's dropped at the start of a line.
pub data Word { gap: Int, width: Int }

// The words from `start` up to, but not including, `end`.
pub data Line { start: Int, end: Int }

// A line takes its first word even if that's too wide.
pub fn line_end(words: [Word], start: Int, room: Int) -> Int {
  require 0 <= start < words.size

  var end = start + 1, width = words[start].width
  while end < words.size {
    width += words[end].gap + words[end].width
    if width > room { break }
    end += 1
  }

  end
}

pub fn break_lines(words: [Word], room: Int) -> List<Line> {
  var lines = List<Line>(), start = 0
  while start < words.size {
    end = line_end(words, start, room)
    lines.push(Line { start, end })
    start = end
  }

  lines
}
