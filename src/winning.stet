// What it means to win, and to win alone. These definitions are for claims, and never run.
import ./cards { WinningSet }

// The numbers that have been called so far, in any order.
pub spec data Draw { called: List<Size> }

pub spec fn is_complete(set: WinningSet, called: [Size]) -> Bool {
  every number: Size {
    if set.numbers.has(number) { called.has(number) }
  }
}

pub spec fn is_won(sets: [WinningSet], called: [Size]) -> Bool {
  any set in sets { is_complete(set, called) }
}

// One card has won, with any number of its sets, and no other card has.
pub spec fn has_one_winner(sets: [WinningSet], called: [Size]) -> Bool {
  is_won(sets, called) and every set in sets {
    every other in sets {
      if is_complete(set, called) and is_complete(other, called) { set.card == other.card }
    }
  }
}

// If `last` was the last ball of the draw, it made the first winner, and only one.
pub spec fn wins_alone_on(sets: [WinningSet], called: [Size], last: Size) -> Bool {
  has_one_winner(sets, called) and not is_won(sets, called.filter(number => number != last))
}

// The numbers from `balls` down to 1.
pub spec fn full_bag(balls: Size) -> [Size] {
  claim result.size == balls
  claim every number: Size { result.count_of(number) == Int(1 <= number <= balls) }

  if balls == 0 { [] } else { [balls] + full_bag(balls - 1) }
}

// Every way to have called `calls` of the bag's balls. They're equally likely.
pub spec fn draws(bag: [Size], calls: Int) -> [List<Size>] {
  ball = bag.first() else return if calls == 0 { [[]] } else { [] }
  draws(bag[1..], calls) + draws(bag[1..], calls - 1).map(draw => [ball] + draw)
}

pub spec fn draws_with_no_winner(sets: [WinningSet], balls: Size, calls: Int) -> Int {
  draws(full_bag(balls), calls).count(draw => not is_won(sets, draw))
}

// Counts each draw once for each ball that would win alone if it came last.
pub spec fn sole_wins(sets: [WinningSet], balls: Size, calls: Int) -> Int {
  bag = full_bag(balls)
  draws(bag, calls).sum(draw => bag.count(last => wins_alone_on(sets, draw, last)))
}

// The draw that has just this set's numbers.
pub spec fn draw_of(set: WinningSet) -> Draw {
  claim every number: Size { result.called.has(number) == set.numbers.has(number) }

  // A set may hold any Size, so this looks through all of them. That's free, since it never runs.
  every_size = full_bag(Size.largest()) + [0]
  Draw { called: every_size.filter(number => set.numbers.has(number)) }
}
