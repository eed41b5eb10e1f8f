// Groups the numbers by which winning sets need them. The numbers in a group are interchangeable,
// so a count only has to ask how many of them have been called.
import bitset { BitSet }
import ./cards { Ball, WinningSet }
import ./mask { Mask }

// `needed_by` holds positions in the list of winning sets. It's empty for the numbers that no card
// needs.
pub data Group { numbers: List<Size>, needed_by: Mask }

// The group isn't empty, and each of its numbers is needed by just the sets that it names.
pub spec fn is_group(group: Group, sets: [WinningSet]) -> Bool {
  group.numbers.size > 0 and every number in group.numbers {
    every at: Int {
      group.needed_by.has(at) == (0 <= at < sets.size and sets[at].numbers.has(number))
    }
  }
}

// Each of the balls is in exactly one group.
pub spec fn is_grouping(groups: [Group], balls: Int, sets: [WinningSet]) -> Bool {
  every group in groups { is_group(group, sets) } and every number: Size {
    groups.sum(group => group.numbers.count_of(number)) == Int(1 <= number <= balls)
  }
}

pub fn group_numbers(balls: Ball, sets: [WinningSet]) -> List<Group> {
  claim is_grouping(result, balls, sets)

  var groups = List<Group>()
  for number in 1..balls + 1 {
    invariant is_grouping(groups, number - 1, sets)

    needed_by = Mask.of(sets, set => set.numbers.has(number))
    if edit groups.first_where(each => each.needed_by == needed_by) is some(group) {
      group.numbers.push(number)
    } else {
      groups.push(Group { numbers: [number], needed_by })
    }
  }

  groups
}

test "numbers that the same sets need are grouped" {
  sets = [
    WinningSet { card: 0, numbers: BitSet.of([1, 2, 3]) },
    WinningSet { card: 1, numbers: BitSet.of([3, 5]) },
  ]
  expect group_numbers(6, sets).map(group => (group.numbers, group.needed_by.to_bit_set().list()))
    == [([1, 2], [0]), ([3], [0, 1]), ([4, 6], []), ([5], [1])]
}
