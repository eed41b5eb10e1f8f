// Counts draws exactly. A draw is the set of numbers that have been called so far.
//
// The count takes one group of numbers at a time, and splits on whether all of it is called. A
// winning set is alive while none of the numbers that it needs has been left uncalled. Partial
// draws with the same live sets have the same future, so they're counted together.
//
// A card wins alone on the last ball if that ball is in every complete set, and those sets are all
// on that card. So when a partial draw first completes a set, the count picks the last ball from
// it. That card's sets that need the ball may then complete or not, so they're dropped, and no
// other set may complete.
part counting_proof

import ./cards { Ball, WinningSet, max_sets }
import ./endings { Question, count_at, endings, endings_are_draws }
import ./groups { Group, group_numbers, is_group, is_grouping }
import ./mask { Mask }
import ./ordering { cheap_order }
import ./shortcuts { choose, needs_any }
import ./winning { draws_with_no_winner, full_bag, is_complete, sole_wins }

// Counts by the number of balls called. With 90 balls, they stay below 2^94.
pub type Counts = List<i128>

pub type Megabytes = Int where 1 <= it <= 1_000_000

// Two lines on a dozen 90-ball tickets usually take about 120, and an unlucky deal about 600.
pub const usual_memory: Megabytes = 4000

// The winning sets overlap in too many ways to count in the memory that's allowed.
pub data TooTangled {}

pub data Tally {
  // The draws in which no card has won.
  no_winner: Counts,
  // The pairs of a draw and its last ball, where that ball makes the first winner, and only one.
  sole_winner: Counts,
}

// The counts of partial draws, by their live sets.
type Draws = Map<Mask, Counts>

// How many numbers could be the last ball, by the live sets that each would leave.
type Choices = Map<Mask, Int>

type PartialDraws { no_winner: Draws = Draws(), sole_winner: Draws = Draws() }

// What one group does to each partial draw.
type Step {
  group: Group,
  // The numbers in later groups, and the sets that need none of them.
  undecided: List<Size>,
  finished: Mask,
  // The ways to leave some of the group uncalled.
  some_uncalled: Counts,
  // How many entries the step may make.
  max_entries: Int,
}

fn Step.new(
  group: Group,
  later: [Group],
  sets: [WinningSet],
  balls: Ball,
  memory: Megabytes,
) -> Step {
  proved require is_group(group, sets)
  claim is_step(result, sets)
    and identical(result.group, group)
    and result.undecided == numbers_in(later)

  size = group.numbers.size
  undecided = later.flat_map(each => each.numbers)

  // An entry has its counts, its key and about 100 bytes of bookkeeping. Half of the memory is left
  // for the previous step's entries.
  entry_bytes = 16 * (balls - undecided.size + 1) + sets.size / 8 + 100
  Step {
    group,
    undecided,
    finished: Mask.of(sets, set => not undecided.any(number => set.numbers.has(number))),
    some_uncalled: binomials(size)[..size],
    max_entries: memory * 1_000_000 / 2 / entry_bytes,
  }
}

fn Step.size(self) -> Size { @group.numbers.size }

// Returns the ways to choose 0, 1, … n of n things.
pub fn binomials(n: Size) -> Counts {
  claim result.size == n + 1 and every chosen, ways in result { ways == choose(n, chosen) }

  var row: Counts = [1]
  for chosen in 0..n {
    invariant row.size == chosen + 1 and every at, ways in row { ways == choose(n, at) }

    proof shortcuts.next_choice(n, chosen)
    row.push(row[chosen] * (n - chosen) / (chosen + 1))
  }

  row
}

// The set needs some balls, and they're all in the bag.
pub fn can_be_drawn(set: WinningSet, balls: Ball) -> Bool {
  claim if result {
    needs_any(set, full_bag(balls)) and is_complete(set, full_bag(balls))
  }

  set.numbers.first_from(0) is some(least)
    and least >= 1
    and set.numbers.first_from(balls + 1) is none
}

pub fn count_draws(balls: Ball, sets: [WinningSet], memory: Megabytes = usual_memory) -> Tally {
  require sets.all(set => can_be_drawn(set, balls))
  proved require sets.size <= max_sets

  // These are the counts that a look at every draw would give.
  claim if succeeds {
    result.no_winner.size == balls + 1
      and result.sole_winner.size == balls + 1
      and every calls in 0..=balls {
        result.no_winner[calls] == draws_with_no_winner(sets, balls, calls)
          and result.sole_winner[calls] == sole_wins(sets, balls, calls)
      }
  }

  groups = cheap_order(group_numbers(balls, sets), sets)
  all_sets = Mask.of(sets, _ => true)
  var partial = PartialDraws {}
  partial.no_winner[all_sets] = [1]
  proof at_the_start(partial, all_sets, group_numbers(balls, sets), groups, sets, balls)
  for at, group in groups {
    invariant partial.is_right(sets, balls, groups, numbers_in(groups[at..]))

    prove numbers_in(groups[at..]) == group.numbers + numbers_in(groups[at + 1..])
    partial = partial.advance(Step(group, groups[at + 1..], sets, balls, memory), sets, groups)
  }

  proof at_the_end(partial, groups, sets, balls)
  Tally {
    no_winner: total(partial.no_winner, balls),
    sole_winner: total(partial.sole_winner, balls),
  }
}

fn PartialDraws.advance(
  take self,
  step: Step,
  sets: [WinningSet],
  groups: [Group],
) -> PartialDraws {
  proved require is_step(step, sets), are_groups(groups, sets), @are_open(sets, step.bag())
  claim if succeeds { result.are_open(sets, step.undecided) }
  claim if succeeds { result.has_totals_of(old self, step, sets, groups) }

  PartialDraws { no_winner, sole_winner } = take self
  spec won = sole_winner.entry_list()
  spec not_won = no_winner.entry_list()
  var next = PartialDraws {}
  for at, (alive, counts) in take sole_winner.into_list() {
    invariant next.no_winner.size == 0 and next.are_open(sets, step.undecided)
    invariant stands_for(next.sole_winner, won[..at], step, sets)

    prove identical(alive, won[at].key) and identical(counts, won[at].value)
    add_without_a_win(edit next.sole_winner, alive, counts, step, sets)
    next.check_size(step)
  }

  for at, (alive, counts) in take no_winner.into_list() {
    invariant next.are_open(sets, step.undecided)
    invariant stands_for(next.no_winner, not_won[..at], step, sets)
    invariant next.has_sole_wins_of(won, not_won[..at], step, sets, groups)

    prove identical(alive, not_won[at].key) and identical(counts, not_won[at].value)
    add_without_a_win(edit next.no_winner, alive, counts, step, sets)
    add_sole_wins(edit next.sole_winner, alive, counts, step, sets, groups)
    next.check_size(step)
  }

  next
}

fn PartialDraws.check_size(self, step: Step) {
  if @no_winner.size + @sole_winner.size > step.max_entries { fail TooTangled {} }
}

// Extends the partial draws in each way that completes none of their live sets.
fn add_without_a_win(
  edit draws: Draws,
  alive: Mask,
  counts: [i128],
  step: Step,
  sets: [WinningSet],
) {
  proved require is_step(step, sets), is_open(alive, sets, step.bag())
  proved require are_open(draws, sets, step.undecided)
  claim are_open(draws, sets, step.undecided)
  claim every goal: Goal {
    if goal.is_after(step, sets) {
      goal.total(draws) + goal.of_wins(alive, counts, step)
        == goal.total(old draws) + goal.before(step).of(alive, counts, 0)
    }
  }

  left = alive.without(step.group.needed_by)
  for called, ways in step.some_uncalled {
    invariant every goal: Goal {
      goal.total(draws) == goal.total(old draws) + goal.of_some(left, counts, step.size(), called)
    }

    add_draws(edit draws, left, counts, step, called, ways)
  }

  if alive.first_common(step.finished) is none {
    add_draws(edit draws, alive, counts, step, step.size(), 1)
  }

  proof split_on_group(alive, left, counts, step, sets)
}

// Extends the partial draws in each way that makes just one card win.
fn add_sole_wins(
  edit draws: Draws,
  alive: Mask,
  counts: [i128],
  step: Step,
  sets: [WinningSet],
  groups: [Group],
) {
  proved require is_step(step, sets), are_groups(groups, sets), is_open(alive, sets, step.bag())
  proved require are_open(draws, sets, step.undecided)
  claim are_open(draws, sets, step.undecided)
  claim every goal: Goal {
    if goal.is_no_winner_after(step, sets) {
      goal.total(draws) == goal.total(old draws) + goal.sole(groups).of_wins(alive, counts, step)
    }
  }

  choices = last_balls(alive, step, sets, groups).entry_list()
  for at, choice in choices {
    invariant every goal: Goal {
      goal.total(draws)
        == goal.total(old draws) + goal.of_choices(choices[..at], counts, step.size())
    }

    add_draws(edit draws, choice.key, counts, step, step.size(), choice.value)
  }
}

// If calling the step's whole group makes just one card win, this counts the numbers that could be
// the last ball, by the live sets that are left when that card's sets that need them are dropped.
fn last_balls(alive: Mask, step: Step, sets: [WinningSet], groups: [Group]) -> Choices {
  proved require is_step(step, sets), are_groups(groups, sets), is_open(alive, sets, step.bag())
  claim are_last_balls(result, groups, alive, step, sets)

  var choices = Choices()
  first = alive.first_common(step.finished) else return choices
  complete = alive.common(step.finished)
  card = sets[first].card
  on_card = Mask.of(sets, set => set.card == card)
  is_one_card = on_card.has_all(complete)
  proof no_last_balls_yet(choices, alive, step, sets)
  for at, group in groups {
    invariant are_last_balls(choices, groups[..at], alive, step, sets)

    spec left = alive.without(group.needed_by.common(on_card))
    proof one_more_group(groups, at, alive, left, first, step, sets)
    if is_one_card and group.needed_by.has_all(complete) {
      add_choices(edit choices, alive.without(group.needed_by.common(on_card)), group.numbers.size)
    }
  }

  choices
}

fn add_choices(edit choices: Choices, left: Mask, more: Size) {
  claim has_more_choices(choices, old choices, left, more)

  choices.get_or_insert(left, 0) += more
}

// Adds each of the partial draws in `counts`, with `added` of the group called in so many `ways`.
fn add_draws(edit draws: Draws, alive: Mask, counts: [i128], step: Step, added: Size, ways: i128) {
  proved require added <= step.size()
  claim every key, _ in draws { key == alive or (old draws).has(key) }
  claim every goal: Goal {
    goal.total(draws) == goal.total(old draws) + ways * goal.of(alive, counts, added)
  }

  edit sums = draws.get_or_insert(alive, [])
  spec before = sums
  sums.grow_to(counts.size + step.size(), 0)
  add_counts(edit sums, counts, added, ways)
  proof counts_merged(alive, sums, before, counts, added, ways)
}

fn add_counts(edit sums: Counts, counts: [i128], added: Size, ways: i128) {
  require counts.size + added <= sums.size
  claim sums.size == (old sums).size and shortcuts.is_sum(sums, old sums, counts, added, ways)

  for called, count in counts { sums[called + added] += count * ways }
}

fn total(draws: Draws, balls: Ball) -> Counts {
  claim result.size == balls + 1
  claim every calls, sum in result { sum == sum_at(draws.entry_list(), calls) }

  var sums = Counts.filled(balls + 1, 0)
  for _, counts in draws { add_counts(edit sums, counts, 0, 1) }
  sums
}
