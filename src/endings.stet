// The theory behind the count: what a partial draw adds to it depends only on its live sets, and on
// which balls are still in the bag. None of this runs.
import ./cards { WinningSet }
import ./winning {
  draws, draws_with_no_winner, full_bag, is_complete, is_won, sole_wins, wins_alone_on,
}

// What's being counted. A sole win counts once for each of the listed balls that could be its last.
pub spec type Question = no_winner | sole_winner(List<Size>)

// Once every ball is decided, the live sets are the complete ones.
pub spec fn score(question: Question, complete: [WinningSet]) -> Int {
  match question {
    :no_winner => Int(complete.is_empty())
    :sole_winner(balls) => balls.count(last => could_be_last(complete, last))
  }
}

pub spec fn could_be_last(complete: [WinningSet], last: Size) -> Bool {
  complete.size > 0
    and every set in complete { set.numbers.has(last) and set.card == complete[0].card }
}

pub spec fn surviving(live: [WinningSet], uncalled: Size) -> [WinningSet] {
  live.filter(set => not set.numbers.has(uncalled))
}

pub spec fn count_at(counts: [i128], calls: Int) -> Int {
  if 0 <= calls < counts.size { counts[calls] } else { 0 }
}

// The total score of all the ways to end some partial draws with `calls` balls called in all.
// `counts[n]` of them have n balls called so far, and each ball in the bag may be called or not.
pub spec fn endings(
  question: Question,
  live: [WinningSet],
  counts: [i128],
  bag: [Size],
  calls: Int,
) -> Int {
  decreases bag.size

  ball = bag.first() else return score(question, live) * count_at(counts, calls)
  endings(question, live, counts, bag[1..], calls - 1)
    + endings(question, surviving(live, ball), counts, bag[1..], calls)
}

// With every set live and nothing called, the endings are the draws that the claims speak of.
pub proof fn endings_are_draws(sets: [WinningSet], balls: Size, order: [Size], calls: Int) {
  require is_permutation(order, full_bag(balls)),
    every set in sets { is_complete(set, full_bag(balls)) }
  claim endings(:no_winner, sets, [1], order, calls) == draws_with_no_winner(sets, balls, calls)
  claim endings(:sole_winner(order), sets, [1], order, calls) == sole_wins(sets, balls, calls)

  spec bag = full_bag(balls)

  // For each question, decide the balls in the bag's own order, which is how the draws are listed.
  any_order(:no_winner, sets, order, bag, calls)
  any_order(:sole_winner(order), sets, order, bag, calls)
  same_as_draws(:no_winner, sets, [], bag, calls)
  same_as_draws(:sole_winner(order), sets, [], bag, calls)
  prove every draw in draws(bag, calls) {
    order.count(last => wins_alone_on(sets, draw, last))
      == bag.count(last => wins_alone_on(sets, draw, last))
  }
}

spec fn score_of_draw(question: Question, sets: [WinningSet], called: [Size]) -> Int {
  match question {
    :no_winner => Int(not is_won(sets, called))
    :sole_winner(balls) => balls.count(last => wins_alone_on(sets, called, last))
  }
}

spec fn complete_sets(sets: [WinningSet], called: [Size]) -> [WinningSet] {
  sets.filter(set => is_complete(set, called))
}

proof fn same_score(question: Question, sets: [WinningSet], called: [Size]) {
  claim score(question, complete_sets(sets, called)) == score_of_draw(question, sets, called)

  spec complete = complete_sets(sets, called)
  filter_is(sets, set => is_complete(set, called))
  if question is :sole_winner(balls) {
    prove every last in balls {
      could_be_last(complete, last) == wins_alone_on(sets, called, last)
    } by {
      prove every set in sets {
        is_complete(set, called.filter(number => number != last))
          == (is_complete(set, called) and not set.numbers.has(last))
      }
    }
  }
}

proof fn same_as_draws(
  question: Question,
  sets: [WinningSet],
  called: [Size],
  bag: [Size],
  calls: Int,
) {
  require every number: Size { (called + bag).count_of(number) <= 1 }
  claim endings(question, complete_sets(sets, called + bag), [1], bag, calls)
    == draws(bag, calls).sum(draw => score_of_draw(question, sets, called + draw))
  decreases bag.size

  if bag.first() is some(ball) {
    spec rest = bag[1..]
    prove not (called + rest).has(ball)

    filter_twice(
      sets,
      set => is_complete(set, called + bag),
      set => not set.numbers.has(ball),
      set => is_complete(set, called + rest),
    )
    same_as_draws(question, sets, called, rest, calls)
    same_as_draws(question, sets, called + [ball], rest, calls - 1)
  } else {
    same_score(question, sets, called)
  }
}

pub proof fn filter_twice(
  sets: [WinningSet],
  first: fn(WinningSet) -> Bool,
  second: fn(WinningSet) -> Bool,
  both: fn(WinningSet) -> Bool,
) {
  require every set in sets { both(set) == (first(set) and second(set)) }
  claim identical(sets.filter(first).filter(second), sets.filter(both))
}

// The balls can be decided in any order.
proof fn any_order(question: Question, live: [WinningSet], order: [Size], bag: [Size], calls: Int) {
  require is_permutation(order, bag)
  claim endings(question, live, [1], order, calls) == endings(question, live, [1], bag, calls)
  decreases order.size

  if order.first() is some(ball) {
    spec at = bag.find(ball) else 0
    any_ball_first(question, live, bag, at, calls)
    any_order(question, live, order[1..], bag.without(at), calls - 1)
    any_order(question, surviving(live, ball), order[1..], bag.without(at), calls)
  }
}

proof fn any_ball_first(question: Question, live: [WinningSet], bag: [Size], at: Int, calls: Int) {
  require 0 <= at < bag.size
  claim endings(question, live, [1], bag, calls)
    == endings(question, live, [1], bag.without(at), calls - 1)
      + endings(question, surviving(live, bag[at]), [1], bag.without(at), calls)
  decreases at

  if at > 0 {
    two_uncalled(live, bag[0], bag[at])
    any_ball_first(question, live, bag[1..], at - 1, calls - 1)
    any_ball_first(question, surviving(live, bag[0]), bag[1..], at - 1, calls)
  }
}

proof fn two_uncalled(live: [WinningSet], a: Size, b: Size) {
  claim identical(surviving(surviving(live, a), b), surviving(surviving(live, b), a))
}
