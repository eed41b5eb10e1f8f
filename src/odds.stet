// The odds of one prize: when it's first won, and how often it's shared.
import big { Integer, Nat }
import ./cards { Ball, WinningSet }
import ./chance { Chance, divide_exactly, rounded_ratio }
import ./counting { Megabytes, count_draws, usual_memory }

// Of `outcomes` equally likely games, `first[n]` have their first winner on call n, and `shared[n]`
// of those have several. Call 0 stands for the start of the game.
pub type Odds { pub readonly outcomes: Nat, pub readonly first: List<Nat>, shared: List<Nat> }
  claim @outcomes.value() > 0 and @first.sum(ways => ways.value()) == @outcomes.value()

pub fn of_prize(balls: Ball, sets: [WinningSet], memory: Megabytes = usual_memory) -> Odds {
  require not sets.is_empty()

  tally = count_draws(balls, sets, memory)
  var first: List<Nat> = [Nat.zero()], shared: List<Nat> = [Nat.zero()]
  for call in 1..=balls {
    // Take each draw with no winner, add any next ball, and leave out those that still have none.
    wins = tally.no_winner[call - 1] * (balls - call + 1) - tally.no_winner[call] * call

    // The balls before that one, and those after it, can come in any order.
    orders = factorial(call - 1).mul(factorial(balls - call))
    first.push(natural(wins).mul(orders))
    shared.push(natural(wins - tally.sole_winner[call]).mul(orders))
  }

  in_lowest_terms(factorial(balls), first, shared)
}

fn factorial(n: Size) -> Nat {
  var product = Nat.from_u64(1)
  for factor in 1..=n { product = product.mul(Nat.from_u64(u64(factor))) }
  product
}

fn natural(count: i128) -> Nat {
  if count < 0 { panic("a count of draws is never negative") }
  Integer.from_i128(count).magnitude
}

// Smaller numbers make an evening's program much quicker to work out.
fn in_lowest_terms(outcomes: Nat, first: [Nat], shared: [Nat]) -> Odds {
  var common = outcomes
  for ways in first + shared { common = common.gcd(ways) }
  Odds(
    divide_exactly(outcomes, common),
    first.map(ways => divide_exactly(ways, common)),
    shared.map(ways => divide_exactly(ways, common)),
  )
}

fn Odds.new(take outcomes: Nat, take first: List<Nat>, take shared: List<Nat>) -> Odds {
  if outcomes.is_zero() or total(first).compare(outcomes) != 0 {
    panic("every game has a first winner")
  }

  Odds { outcomes, first, shared }
}

fn total(counts: [Nat]) -> Nat {
  claim result.value() == counts.sum(count => count.value())

  var sum = Nat.zero()
  for count in counts { sum = sum.add(count) }
  sum
}

pub fn Odds.first_on(self, call: Size) -> Chance { Chance { part: @first[call], whole: @outcomes } }

// The chance that someone has won on this call or an earlier one.
pub fn Odds.won_by(self, call: Size) -> Chance {
  require call < @first.size

  Chance { part: total(@first[..call + 1]), whole: @outcomes }
}

pub proof fn never_falls(odds: Odds, earlier: Size, later: Size) {
  require earlier <= later < odds.first.size
  claim odds.won_by(earlier).whole == odds.won_by(later).whole
  claim odds.won_by(earlier).part.value() <= odds.won_by(later).part.value()
}

pub proof fn reaches_one(odds: Odds) {
  claim odds.first.size > 0 and odds.won_by(odds.first.size - 1).is_certain()
}

// The chance that the prize is shared, whenever it's won.
pub fn Odds.is_shared(self) -> Chance { Chance { part: total(@shared), whole: @outcomes } }

// The chance that the prize is shared if it's won on this call, or none if it can't be won then.
pub fn Odds.is_shared_on(self, call: Size) -> Chance? {
  if @first[call].is_zero() { return none }
  Chance { part: @shared[call], whole: @first[call] }
}

pub fn Odds.earliest_call(self) -> Size {
  @first.find_where(ways => not ways.is_zero()) else panic("some call wins")
}

pub fn Odds.latest_call(self) -> Size {
  @first.find_last_where(ways => not ways.is_zero()) else panic("some call wins")
}

// The average number of calls, in tenths.
pub fn Odds.average_tenths(self) -> Int {
  calls = List.filled_by(@first.size, call => @first[call].mul(Nat.from_u64(u64(call))))
  rounded_ratio(total(calls), @outcomes, 10)
}
