fn ends(widths: [Int], room: Int) -> List<Int> {
  break_lines(widths.map(width => Word { gap: 1, width }), room).map(line => line.end)
}

test "a word that fits exactly stays, and one unit more moves it" {
  expect ends([4, 5, 3], 10) == [2, 3]
  expect ends([4, 6, 3], 10) == [1, 3]
}

test "a word that's too wide gets a line of its own" { expect ends([1, 20, 1], 10) == [1, 2, 3] }

test "no words make no lines" { expect ends([], 10).is_empty() }
