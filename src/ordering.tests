import ./groups { group_numbers }

test "each set is finished before an unrelated one is started, and unneeded numbers come last" {
  sets = [[2, 4], [3, 5], [4, 6], [5, 7]].map(numbers => {
    WinningSet { card: 0, numbers: BitSet.of([numbers[0], numbers[1]]) }
  })

  order = cheap_order(group_numbers(7, sets), sets)
  expect order.flat_map(group => group.numbers) == [2, 4, 6, 3, 5, 7, 1]
}
