const square = Grid { rows: 3, columns: 3 }
const wide = Grid { rows: 2, columns: 3 }

test "the standard patterns" {
  expect Standard.line.shapes(wide) == [[0, 1, 2], [3, 4, 5]]
  expect Standard.two_lines.shapes(square)
    == [[0, 1, 2, 3, 4, 5], [0, 1, 2, 6, 7, 8], [3, 4, 5, 6, 7, 8]]
  expect Standard.house.shapes(wide) == [[0, 1, 2, 3, 4, 5]]
  expect Standard.corners.shapes(square) == [[0, 2, 6, 8]]
  expect Standard.corners.shapes(wide) == [[0, 2, 3, 5]]
}

test "only a square card has diagonals" {
  expect Standard.any_line.shapes(wide) == [[0, 1, 2], [3, 4, 5], [0, 3], [1, 4], [2, 5]]
  expect Standard.any_line.shapes(square)[6..] == [[0, 4, 8], [2, 4, 6]]
}

test "the standard patterns on a 90-ball ticket and a 75-ball card" {
  ticket = Grid { rows: 3, columns: 5 }
  expect Standard.line.shapes(ticket) == [[0, 1, 2, 3, 4], [5, 6, 7, 8, 9], [10, 11, 12, 13, 14]]
  expect Standard.corners.shapes(ticket) == [[0, 4, 10, 14]]

  card = Grid { rows: 5, columns: 5 }
  lines = Standard.any_line.shapes(card)
  expect lines.size == 12 and lines[4] == [20, 21, 22, 23, 24] and lines[9] == [4, 9, 14, 19, 24]
  expect lines[10..] == [[0, 6, 12, 18, 24], [4, 8, 12, 16, 20]]
  expect Standard.two_lines.shapes(card).size == 10
  expect Standard.corners.shapes(card) == [[0, 4, 20, 24]]
}

test "a free square needs no call" {
  sets = winning_sets([[7, none, 9, 4], [1, 2, 3, 7]], [[0, 1], [2, 3]])
  expect sets.map(set => (set.card, set.numbers.list()))
    == [(0, [7]), (0, [4, 9]), (1, [1, 2]), (1, [3, 7])]
}
