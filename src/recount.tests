// A second way to count draws, which is quick enough for a dozen tickets. It has no groups and no
// list of counts: it takes one ball at a time, and keeps only a checksum of the counts.
import ./cards { WinningSet }

const prime = 1_000_000_007
const base = 123_456_789

// Adds up each `counts[n]` times `base` to the power n. A change to any count changes this, but for
// about one chance in ten million.
pub fn checksum(counts: [i128]) -> Int {
  var sum = 0
  for _, count in reverse counts { sum = (sum * base + Int(count % prime)) % prime }
  sum
}

// The checksums of the draws with no winner, and of the pairs of a draw and a last ball that makes
// one card the only winner.
pub data Checksums { no_winner: Int, sole_winner: Int }

// `plain` is for draws in which no set is complete. `excused` is for those draws with one called
// ball and one card picked out, where that card's sets that need that ball may be complete too.
// `marked` is the same with nothing excused, so what `excused` has beyond it are the sole wins.
type Ways { plain: Int = 0, marked: Int = 0, excused: Int = 0 }

// Bit n is set if `sets[n]` passes the test.
fn mask(sets: [WinningSet], passes: fn(WinningSet) -> Bool) -> Int {
  var bits = 0
  for at, set in sets {
    if passes(set) { bits |= 1 << at }
  }

  bits
}

// `order` has every ball once, and only affects the speed.
pub fn count(order: [Size], sets: [WinningSet], cards: Size) -> Checksums {
  // A key has a bit for each set that hasn't yet been excused, or missed a ball.
  var by_sets_left = Map.of_pairs([(mask(sets, _ => true), Ways { plain: 1 })])
  for at, ball in order {
    needing = mask(sets, set => set.numbers.has(ball))
    on_cards = List.filled_by(cards, card => needing & mask(sets, set => set.card == card))
    finished = mask(sets, set => not order[at + 1..].any(later => set.numbers.has(later)))
    var next = Map<Int, Ways>()
    for left, ways in by_sets_left {
      add(edit next, left & ~needing, finished, ways, 1)
      add(
        edit next,
        left,
        finished,
        Ways { ..ways, marked: ways.marked + cards * ways.plain },
        base,
      )
      if ways.plain == 0 { continue }
      for on_card in on_cards {
        add(edit next, left & ~on_card, finished, Ways { excused: ways.plain }, base)
      }
    }

    by_sets_left = next
  }

  ways = by_sets_left[0]
  Checksums { no_winner: ways.plain, sole_winner: (ways.excused - ways.marked).floor_mod(prime) }
}

fn add(edit by_sets_left: Map<Int, Ways>, left: Int, finished: Int, ways: Ways, factor: Int) {
  if (left & finished) != 0 { return }
  edit sum = by_sets_left.get_or_insert(left, Ways {})
  sum.plain = (sum.plain + ways.plain * factor) % prime
  sum.marked = (sum.marked + ways.marked * factor) % prime
  sum.excused = (sum.excused + ways.excused * factor) % prime
}
