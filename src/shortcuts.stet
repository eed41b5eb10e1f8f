// Why each of the count's shortcuts leaves its answer alone. None of this runs.
import ./cards { WinningSet }
import ./endings { Question, could_be_last, count_at, endings, surviving }

// The ways to choose `chosen` of `all` things.
pub spec fn choose(all: Int, chosen: Int) -> Int {
  claim result >= 0 and (result > 0) == (0 <= chosen <= all)
  claim if 0 <= all and (chosen == 0 or chosen == all) { result == 1 }
  decreases all

  if not 0 <= chosen <= all { return 0 }
  if all == 0 { 1 } else { choose(all - 1, chosen) + choose(all - 1, chosen - 1) }
}

pub proof fn next_choice(all: Int, chosen: Int) {
  require 0 <= chosen <= all
  claim choose(all, chosen + 1) * (chosen + 1) == choose(all, chosen) * (all - chosen)
  decreases all

  if chosen < all { next_choice(all - 1, chosen) }
  if 0 < chosen { next_choice(all - 1, chosen - 1) }
}

// `after` is `before`, plus `factor` times the draws in `counts` with `added` more balls called.
pub spec fn is_sum(after: [i128], before: [i128], counts: [i128], added: Int, factor: Int) -> Bool {
  added >= 0
    and before.size <= after.size
    and counts.size + added <= after.size
    and every calls in 0..after.size {
      after[calls] == count_at(before, calls) + factor * count_at(counts, calls - added)
    }
}

// Partial draws with the same live sets can be counted together.
pub proof fn merged(
  question: Question,
  live: [WinningSet],
  after: [i128],
  before: [i128],
  counts: [i128],
  added: Int,
  factor: Int,
  bag: [Size],
  calls: Int,
) {
  require is_sum(after, before, counts, added, factor)
  claim endings(question, live, after, bag, calls)
    == endings(question, live, before, bag, calls)
      + factor * endings(question, live, counts, bag, calls - added)
  decreases bag.size

  if bag.first() is some(ball) {
    merged(question, live, after, before, counts, added, factor, bag[1..], calls - 1)
    merged(question, surviving(live, ball), after, before, counts, added, factor, bag[1..], calls)
  }
}

pub proof fn no_draws(question: Question, live: [WinningSet], bag: [Size], calls: Int) {
  claim endings(question, live, [], bag, calls) == 0
  decreases bag.size

  if bag.first() is some(ball) {
    no_draws(question, live, bag[1..], calls - 1)
    no_draws(question, surviving(live, ball), bag[1..], calls)
  }
}

// The endings after fewer than `limit` of `size` other balls have been called too.
pub spec fn some_called(
  question: Question,
  live: [WinningSet],
  counts: [i128],
  size: Int,
  limit: Int,
  bag: [Size],
  calls: Int,
) -> Int {
  decreases limit

  if limit <= 0 { return 0 }
  choose(size, limit - 1) * endings(question, live, counts, bag, calls - (limit - 1))
    + some_called(question, live, counts, size, limit - 1, bag, calls)
}

proof fn one_more_ball(
  question: Question,
  live: [WinningSet],
  counts: [i128],
  size: Int,
  limit: Int,
  bag: [Size],
  calls: Int,
) {
  require 0 <= size, 0 <= limit <= size + 2
  claim some_called(question, live, counts, size + 1, limit, bag, calls)
    == some_called(question, live, counts, size, limit, bag, calls)
      + some_called(question, live, counts, size, limit - 1, bag, calls - 1)
  decreases limit

  if limit > 0 {
    one_more_ball(question, live, counts, size, limit - 1, bag, calls)
  }
}

// Each of these sets needs all of the group if it needs `ball`, and otherwise none of it.
pub spec fn are_like(group: [Size], ball: Size, sets: [WinningSet]) -> Bool {
  every number in group {
    every set in sets { set.numbers.has(number) == set.numbers.has(ball) }
  }
}

// It only matters whether all of a group is called, and if not, how many of its balls are.
pub proof fn whole_group(
  question: Question,
  live: [WinningSet],
  counts: [i128],
  group: [Size],
  ball: Size,
  rest: [Size],
  calls: Int,
) {
  require are_like(group, ball, live)
  claim endings(question, live, counts, group + rest, calls)
    == endings(question, live, counts, rest, calls - group.size)
      + some_called(question, surviving(live, ball), counts, group.size, group.size, rest, calls)
  decreases group.size

  if group.first() is some(first) {
    spec others = group[1..]
    spec left = surviving(live, ball)
    filter_same(live, set => not set.numbers.has(first), set => not set.numbers.has(ball))
    whole_group(question, live, counts, others, ball, rest, calls - 1)
    whole_group(question, left, counts, others, ball, rest, calls)
    one_more_ball(question, left, counts, others.size, group.size, rest, calls)
  }
}

pub spec fn needs_any(set: WinningSet, bag: [Size]) -> Bool {
  any number in bag { set.numbers.has(number) }
}

// A live set that needs nothing more has won, however the draw ends.
pub proof fn already_won(
  live: [WinningSet],
  won: WinningSet,
  counts: [i128],
  bag: [Size],
  calls: Int,
) {
  require live.count_of(won) > 0, not needs_any(won, bag)
  claim endings(:no_winner, live, counts, bag, calls) == 0
  decreases bag.size

  if bag.first() is some(ball) {
    already_won(live, won, counts, bag[1..], calls - 1)
    already_won(surviving(live, ball), won, counts, bag[1..], calls)
  }
}

// Leaves out the card's sets that need the last ball.
pub spec fn rivals(live: [WinningSet], card: Size, last: Size) -> [WinningSet] {
  live.filter(set => not (set.card == card and set.numbers.has(last)))
}

proof fn rivals_survive(live: [WinningSet], card: Size, last: Size, uncalled: Size) {
  claim identical(
    surviving(rivals(live, card, last), uncalled),
    rivals(surviving(live, uncalled), card, last),
  )
}

// Once a set has won, a ball that it needs makes a sole win just when no rival is complete.
pub proof fn last_ball_in(
  group: [Size],
  last: Size,
  live: [WinningSet],
  won: WinningSet,
  counts: [i128],
  bag: [Size],
  calls: Int,
) {
  require are_like(group, last, live), live.count_of(won) > 0, not needs_any(won, bag)
  claim endings(:sole_winner(group), live, counts, bag, calls)
    == if won.numbers.has(last) {
      group.size * endings(:no_winner, rivals(live, won.card, last), counts, bag, calls)
    } else {
      0
    }

  decreases bag.size

  if bag.first() is some(ball) {
    rivals_survive(live, won.card, last, ball)
    last_ball_in(group, last, live, won, counts, bag[1..], calls - 1)
    last_ball_in(group, last, surviving(live, ball), won, counts, bag[1..], calls)
  } else {
    spec is_sole = won.numbers.has(last) and rivals(live, won.card, last).is_empty()
    prove every number in group { could_be_last(live, number) == is_sole }
  }
}

// The possible last balls can be tried a group at a time.
pub proof fn last_ball_in_either(
  first: [Size],
  second: [Size],
  live: [WinningSet],
  counts: [i128],
  bag: [Size],
  calls: Int,
) {
  claim endings(:sole_winner(first + second), live, counts, bag, calls)
    == endings(:sole_winner(first), live, counts, bag, calls)
      + endings(:sole_winner(second), live, counts, bag, calls)
  decreases bag.size

  if bag.first() is some(ball) {
    last_ball_in_either(first, second, live, counts, bag[1..], calls - 1)
    last_ball_in_either(first, second, surviving(live, ball), counts, bag[1..], calls)
  }
}
