// What it means to win. These definitions are for claims, and never run.
import ./cards { WinningSet }

// The numbers that have been called so far, in any order.
pub spec data Draw { called: List<Int> }

pub spec fn is_complete(set: WinningSet, called: [Int]) -> Bool {
  every number: Size {
    if set.numbers.has(number) { called.has(number) }
  }
}

pub spec fn is_won(sets: [WinningSet], called: [Int]) -> Bool {
  any set in sets { is_complete(set, called) }
}

// The draw that has just this set's numbers.
pub spec fn draw_of(set: WinningSet) -> Draw {
  claim every number: Size { result.called.has(number) == set.numbers.has(number) }

  Draw { called: range_list(0, (1 << 56) + 1).filter(number => set.numbers.has(number)) }
}
