// The odds of one prize: when it's first won, and how often it's shared.
part odds_proof

import big { Integer, Nat }
import ./cards { Ball, WinningSet, max_sets }
import ./chance { Chance, divide_exactly, rounded_ratio }
import ./counting { Megabytes, count_draws, usual_memory }
import ./shortcuts { choose, next_choice }
import ./winning { draws, draws_with_no_winner, full_bag, is_won, sole_wins }

// Of `outcomes` equally likely games, `first[n]` have their first winner on call n, and `shared[n]`
// of those have several. Call 0 stands for the start of the game.
pub type Odds { pub readonly outcomes: Nat, pub readonly first: List<Nat>, shared: List<Nat> }
  claim @outcomes.value() > 0 and @first.sum(ways => ways.value()) == @outcomes.value()

// These are the true odds of a prize with these winning sets.
pub spec fn are_odds_of(odds: Odds, balls: Size, sets: [WinningSet]) -> Bool {
  are_shares(odds.outcomes, odds.first, odds.shared, balls, sets)
}

spec fn are_shares(
  outcomes: Nat,
  first: [Nat],
  shared: [Nat],
  balls: Size,
  sets: [WinningSet],
) -> Bool {
  first.size == balls + 1
    and shared.size == balls + 1
    and shared[0].value() == 0
    and every call in 0..=balls { is_share(outcomes, first, shared, balls, sets, call) }
}

// The chance that someone has won by this call is the share of all draws in which someone has. The
// chance of a sole first win on it is the share of all draws and last balls that make one.
spec fn is_share(
  outcomes: Nat,
  first: [Nat],
  shared: [Nat],
  balls: Size,
  sets: [WinningSet],
  call: Int,
) -> Bool {
  require 0 <= call < first.size, call < shared.size

  all = draws(full_bag(balls), call).size
  won = all - draws_with_no_winner(sets, balls, call)
  alone = first[call].value() - shared[call].value()
  sum_of(first[..call + 1]) * all == outcomes.value() * won
    and (call == 0 or alone * (all * call) == outcomes.value() * sole_wins(sets, balls, call))
}

spec fn sum_of(counts: [Nat]) -> Int { counts.sum(count => count.value()) }

pub fn of_prize(balls: Ball, sets: [WinningSet], memory: Megabytes = usual_memory) -> Odds {
  require not sets.is_empty()
  proved require sets.size <= max_sets
  claim if succeeds { are_odds_of(result, balls, sets) }

  tally = count_draws(balls, sets, memory)
  var first: List<Nat> = [Nat.zero()], shared: List<Nat> = [Nat.zero()]
  proof nobody_wins_with_no_calls(sets, balls)
  for call in 1..balls + 1 {
    invariant first.size == call and count_orders(first, shared, balls, sets)

    // Take each draw with no winner, add any next ball, and leave out those that still have none.
    wins = tally.no_winner[call - 1] * (balls - call + 1) - tally.no_winner[call] * call

    // The balls before that one, and those after it, can come in any order.
    orders = factorial(call - 1).mul(factorial(balls - call))
    first_now = natural(wins).mul(orders)
    shared_now = natural(wins - tally.sole_winner[call]).mul(orders)
    proof one_more_call(first, shared, first_now, shared_now, balls, sets)
    first.push(first_now)
    shared.push(shared_now)
  }

  outcomes = factorial(balls)
  odds = in_lowest_terms(outcomes, first, shared)
  proof orders_are_shares(outcomes, first, shared, balls, sets)
  proof same_shares(odds, outcomes, first, shared, balls, sets)
  odds
}

fn factorial(n: Size) -> Nat {
  claim result.value() == orders_of(n)

  var product = Nat.from_u64(1)
  for factor in 1..=n { product = product.mul(Nat.from_u64(u64(factor))) }
  product
}

fn natural(count: i128) -> Nat {
  claim result.value() == count

  if count < 0 { panic("a count of draws is never negative") }
  Integer.from_i128(count).magnitude
}

// Smaller numbers make an evening's program much quicker to work out.
fn in_lowest_terms(outcomes: Nat, first: [Nat], shared: [Nat]) -> Odds {
  claim any common: Nat { is_reduced(result, common.value(), outcomes, first, shared) }

  var common = outcomes
  for ways in first + shared { common = common.gcd(ways) }
  odds = Odds(
    divide_exactly(outcomes, common),
    first.map(ways => divide_exactly(ways, common)),
    shared.map(ways => divide_exactly(ways, common)),
  )
  prove is_reduced(odds, common.value(), outcomes, first, shared)
  odds
}

fn Odds.new(take outcomes: Nat, take first: List<Nat>, take shared: List<Nat>) -> Odds {
  if outcomes.is_zero() or total(first).compare(outcomes) != 0 {
    panic("every game has a first winner")
  }

  Odds { outcomes, first, shared }
}

fn total(counts: [Nat]) -> Nat {
  claim result.value() == counts.sum(count => count.value())

  var sum = Nat.zero()
  for count in counts { sum = sum.add(count) }
  sum
}

pub fn Odds.first_on(self, call: Size) -> Chance {
  claim result.part == @first[call] and result.whole == @outcomes

  Chance { part: @first[call], whole: @outcomes }
}

// The chance that someone has won on this call or an earlier one.
pub fn Odds.won_by(self, call: Size) -> Chance {
  require call < @first.size
  claim result.part.value() == sum_of(@first[..call + 1]) and result.whole == @outcomes

  Chance { part: total(@first[..call + 1]), whole: @outcomes }
}

pub proof fn never_falls(odds: Odds, earlier: Size, later: Size) {
  require earlier <= later < odds.first.size
  claim odds.won_by(earlier).whole == odds.won_by(later).whole
  claim odds.won_by(earlier).part.value() <= odds.won_by(later).part.value()
}

pub proof fn reaches_one(odds: Odds) {
  claim odds.first.size > 0 and odds.won_by(odds.first.size - 1).is_certain()
}

// The chance that the prize is shared, whenever it's won.
pub fn Odds.is_shared(self) -> Chance {
  claim result.part.value() == sum_of(@shared) and result.whole == @outcomes

  Chance { part: total(@shared), whole: @outcomes }
}

// The chance that the prize is shared if it's won on this call, or none if it can't be won then.
pub fn Odds.is_shared_on(self, call: Size) -> Chance? {
  claim (result is none) == (@first[call].value() == 0)
  claim if result is some(chance) {
    chance.part == @shared[call] and chance.whole == @first[call]
  }

  if @first[call].is_zero() { return none }
  Chance { part: @shared[call], whole: @first[call] }
}

pub fn Odds.earliest_call(self) -> Size {
  @first.find_where(ways => not ways.is_zero()) else panic("some call wins")
}

pub fn Odds.latest_call(self) -> Size {
  @first.find_last_where(ways => not ways.is_zero()) else panic("some call wins")
}

pub spec fn calls_in_all(odds: Odds) -> Int {
  range_list(0, odds.first.size).sum(call => odds.first[call].value() * call)
}

// The calls that all of the equally likely games take between them.
pub fn Odds.total_calls(self) -> Nat {
  claim result.value() == calls_in_all(self)

  total(List.filled_by(@first.size, call => @first[call].mul(Nat.from_u64(u64(call)))))
}

// The average number of calls, in tenths.
pub fn Odds.average_tenths(self) -> Int { rounded_ratio(@total_calls(), @outcomes, 10) }
