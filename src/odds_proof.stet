// Why counts of the balls' orders give the same chances as counts of draws. None of this runs.
part of odds

spec fn orders_of(things: Int) -> Int {
  claim result > 0
  decreases things

  if things <= 0 { 1 } else { things * orders_of(things - 1) }
}

// The orders of all the balls that start with a given draw.
spec fn orders_per_draw(balls: Int, calls: Int) -> Int {
  orders_of(calls) * orders_of(balls - calls)
}

// Those that also have a given ball as the draw's last.
spec fn orders_per_last_ball(balls: Int, calls: Int) -> Int {
  orders_of(calls - 1) * orders_of(balls - calls)
}

// As far as they go, the lists count the orders with a first win on each call, and a shared one.
spec fn count_orders(first: [Nat], shared: [Nat], balls: Size, sets: [WinningSet]) -> Bool {
  first.size == shared.size
    and first.size > 0
    and shared[0].value() == 0
    and every call in 0..first.size {
      sum_of(first[..call + 1])
          == orders_of(balls)
            - draws_with_no_winner(sets, balls, call) * orders_per_draw(balls, call)
        and if call > 0 {
          first[call].value() - shared[call].value()
            == sole_wins(sets, balls, call) * orders_per_last_ball(balls, call)
        }
    }
}

proof fn number_of_draws(bag: [Size], calls: Int) {
  claim draws(bag, calls).size == choose(bag.size, calls)
  claim if calls == 0 {
    every draw in draws(bag, calls) { draw.size == 0 }
  }

  decreases bag.size

  if bag.size > 0 {
    number_of_draws(bag[1..], calls)
    number_of_draws(bag[1..], calls - 1)
  }
}

proof fn nobody_wins_with_no_calls(sets: [WinningSet], balls: Size) {
  require every set in sets { shortcuts.needs_any(set, full_bag(balls)) }
  claim draws_with_no_winner(sets, balls, 0) == 1

  number_of_draws(full_bag(balls), 0)
  prove not is_won(sets, draws(full_bag(balls), 0)[0])
}

proof fn one_more_call(
  first: [Nat],
  shared: [Nat],
  first_now: Nat,
  shared_now: Nat,
  balls: Size,
  sets: [WinningSet],
) {
  spec call = first.size
  spec wins = draws_with_no_winner(sets, balls, call - 1) * (balls - call + 1)
    - draws_with_no_winner(sets, balls, call) * call
  spec orders = orders_per_last_ball(balls, call)

  require call <= balls, count_orders(first, shared, balls, sets)
  require first_now.value() == wins * orders,
    shared_now.value() == (wins - sole_wins(sets, balls, call)) * orders

  claim count_orders(first + [first_now], shared + [shared_now], balls, sets)

  prove orders_per_draw(balls, call) == orders * call
  prove orders_per_draw(balls, call - 1) == orders * (balls - call + 1)
}

proof fn all_orders(balls: Int, calls: Int) {
  require 0 <= calls <= balls
  claim choose(balls, calls) * orders_per_draw(balls, calls) == orders_of(balls)
  decreases calls

  if calls > 0 {
    all_orders(balls, calls - 1)
    next_choice(balls, calls - 1)
  }
}

proof fn orders_are_shares(
  outcomes: Nat,
  first: [Nat],
  shared: [Nat],
  balls: Size,
  sets: [WinningSet],
) {
  require outcomes.value() == orders_of(balls),
    first.size == balls + 1,
    count_orders(first, shared, balls, sets)
  claim are_shares(outcomes, first, shared, balls, sets)

  prove every call in 0..=balls { is_share(outcomes, first, shared, balls, sets, call) } by {
    number_of_draws(full_bag(balls), call)
    all_orders(balls, call)
    prove if call > 0 {
      orders_per_draw(balls, call) == orders_per_last_ball(balls, call) * call
    }
  }
}

// The odds have these counts, divided by `common`.
spec fn is_reduced(odds: Odds, common: Int, outcomes: Nat, first: [Nat], shared: [Nat]) -> Bool {
  common > 0
    and odds.outcomes.value() * common == outcomes.value()
    and are_divided(odds.first, common, first)
    and are_divided(odds.shared, common, shared)
}

spec fn are_divided(quotients: [Nat], common: Int, counts: [Nat]) -> Bool {
  quotients.size == counts.size
    and every at, count in counts { quotients[at].value() * common == count.value() }
}

proof fn sum_divided(quotients: [Nat], common: Int, counts: [Nat], size: Int) {
  require are_divided(quotients, common, counts), 0 <= size <= counts.size
  claim sum_of(quotients[..size]) * common == sum_of(counts[..size])
  decreases size

  if size > 0 { sum_divided(quotients, common, counts, size - 1) }
}

proof fn same_shares(
  odds: Odds,
  outcomes: Nat,
  first: [Nat],
  shared: [Nat],
  balls: Size,
  sets: [WinningSet],
) {
  require are_shares(outcomes, first, shared, balls, sets)
  claim every common: Nat {
    if is_reduced(odds, common.value(), outcomes, first, shared) { are_odds_of(odds, balls, sets) }
  } by {
    prove every call in 0..=balls {
      is_share(odds.outcomes, odds.first, odds.shared, balls, sets, call)
    } by {
      sum_divided(odds.first, common.value(), first, call + 1)
      spec all = draws(full_bag(balls), call).size
      cancel(
        sum_of(odds.first[..call + 1]),
        all,
        odds.outcomes.value(),
        all - draws_with_no_winner(sets, balls, call),
        common.value(),
      )
      cancel(
        odds.first[call].value() - odds.shared[call].value(),
        all * call,
        odds.outcomes.value(),
        sole_wins(sets, balls, call),
        common.value(),
      )
    }
  }
}

proof fn cancel(a: Int, b: Int, c: Int, d: Int, common: Int) {
  require common > 0
  claim if a * common * b == c * common * d { a * b == c * d }
}
