// Ties the count's masks and maps to the endings that they stand for. None of this runs.
part of counting

spec fn live(sets: [WinningSet], alive: Mask) -> [WinningSet] {
  last = sets.last() else return []
  at = sets.size - 1
  live(sets[..at], alive) + if holds(alive, at) { [last] } else { [] }
}

// A proof's numbers and lists can be of any size, but `Mask.has` is real code, so it can only be
// asked about a position that a real list could have.
spec fn holds(mask: Mask, at: Int) -> Bool { 0 <= at <= Size.largest() and mask.has(at) }

// So a lemma that uses `holds` has to be told this, though it's true of every list in a real run.
spec fn fit_in_a_mask(sets: [WinningSet]) -> Bool { sets.size <= Size.largest() }

spec fn numbers_in(groups: [Group]) -> [Size] { groups.flat_map(group => group.numbers) }

// The numbers that are undecided before the step.
spec fn Step.bag(self) -> [Size] { @group.numbers + @undecided }

spec fn is_step(step: Step, sets: [WinningSet]) -> Bool {
  is_group(step.group, sets)
    and step.some_uncalled.size == step.size()
    and every called, ways in step.some_uncalled { ways == choose(step.size(), called) }
    and every at: Int {
      step.finished.has(at) == (0 <= at < sets.size and not needs_any(sets[at], step.undecided))
    }
}

// Each live set still needs a ball from the bag.
spec fn is_open(alive: Mask, sets: [WinningSet], bag: [Size]) -> Bool {
  every at: Int {
    if alive.has(at) { 0 <= at < sets.size and needs_any(sets[at], bag) }
  }
}

spec fn are_open(draws: Draws, sets: [WinningSet], bag: [Size]) -> Bool {
  every alive, _ in draws { is_open(alive, sets, bag) }
}

spec fn PartialDraws.are_open(self, sets: [WinningSet], bag: [Size]) -> Bool {
  are_open(@no_winner, sets, bag) and are_open(@sole_winner, sets, bag)
}

spec fn are_groups(groups: [Group], sets: [WinningSet]) -> Bool {
  every group in groups { is_group(group, sets) }
}

// `left` is `alive` without the card's sets that need the group.
spec fn is_left_of(left: Mask, alive: Mask, group: Group, card: Size, sets: [WinningSet]) -> Bool {
  every at: Int {
    left.has(at)
      == (alive.has(at)
        and not (0 <= at < sets.size and group.needed_by.has(at) and sets[at].card == card))
  }
}

// One of the final counts, as it's seen while `bag` is undecided.
spec data Goal { question: Question, sets: List<WinningSet>, bag: List<Size>, calls: Int }

spec fn Goal.is_after(self, step: Step, sets: [WinningSet]) -> Bool {
  identical(@sets, sets) and @bag == step.undecided
}

spec fn Goal.is_no_winner_after(self, step: Step, sets: [WinningSet]) -> Bool {
  @question is :no_winner and @is_after(step, sets)
}

spec fn Goal.sole(self, groups: [Group]) -> Goal {
  Goal { ..self, question: :sole_winner(numbers_in(groups)) }
}

spec fn Goal.before(self, step: Step) -> Goal { Goal { ..self, bag: step.bag() } }

// What some partial draws add to the goal, if `added` more balls have been called too.
spec fn Goal.of(self, alive: Mask, counts: [i128], added: Int) -> Int {
  endings(@question, live(@sets, alive), counts, @bag, @calls - added)
}

spec fn Goal.of_some(self, alive: Mask, counts: [i128], size: Int, limit: Int) -> Int {
  shortcuts.some_called(@question, live(@sets, alive), counts, size, limit, @bag, @calls)
}

// What they add if the step's whole group is called, and that completes a set.
spec fn Goal.of_wins(self, alive: Mask, counts: [i128], step: Step) -> Int {
  if is_open(alive, @sets, step.undecided) { 0 } else { @of(alive, counts, step.size()) }
}

spec fn Goal.of_all(self, entries: [MapEntry<Mask, Counts>]) -> Int {
  entries.sum(entry => @of(entry.key, entry.value, 0))
}

spec fn Goal.total(self, draws: Draws) -> Int { @of_all(draws.entry_list()) }

spec fn Goal.of_choices(self, choices: [MapEntry<Mask, Int>], counts: [i128], added: Int) -> Int {
  choices.sum(entry => entry.value * @of(entry.key, counts, added))
}

// A draw that hasn't been won may yet have a sole winner. One that has counts if no rival finishes.
spec fn PartialDraws.sole_wins(self, goal: Goal, groups: [Group]) -> Int {
  goal.sole(groups).total(@no_winner) + goal.total(@sole_winner)
}

// After the step, `draws` have as many endings with no live set complete as `entries` had before.
spec fn stands_for(
  draws: Draws,
  entries: [MapEntry<Mask, Counts>],
  step: Step,
  sets: [WinningSet],
) -> Bool {
  every goal: Goal {
    if goal.is_no_winner_after(step, sets) {
      goal.total(draws) == goal.before(step).of_all(entries)
    }
  }
}

// After the step, there are as many sole wins to come as these entries had before.
spec fn PartialDraws.has_sole_wins_of(
  self,
  won: [MapEntry<Mask, Counts>],
  not_won: [MapEntry<Mask, Counts>],
  step: Step,
  sets: [WinningSet],
  groups: [Group],
) -> Bool {
  every goal: Goal {
    if goal.is_no_winner_after(step, sets) {
      @sole_wins(goal, groups)
        == goal.before(step).of_all(won) + goal.before(step).sole(groups).of_all(not_won)
    }
  }
}

spec fn PartialDraws.has_totals_of(
  self,
  before: PartialDraws,
  step: Step,
  sets: [WinningSet],
  groups: [Group],
) -> Bool {
  not_won = before.no_winner.entry_list()
  stands_for(@no_winner, not_won, step, sets)
    and @has_sole_wins_of(before.sole_winner.entry_list(), not_won, step, sets, groups)
}

// The choices stand for all of the sole wins that this step starts, whose last ball is in `groups`.
spec fn are_last_balls(
  choices: Choices,
  groups: [Group],
  alive: Mask,
  step: Step,
  sets: [WinningSet],
) -> Bool {
  every left, _ in choices { is_open(left, sets, step.undecided) } and every goal: Goal {
    if goal.is_no_winner_after(step, sets) {
      every counts: Counts {
        goal.of_choices(choices.entry_list(), counts, step.size())
          == goal.sole(groups).of_wins(alive, counts, step)
      }
    }
  }
}

spec fn has_more_choices(after: Choices, before: Choices, left: Mask, more: Int) -> Bool {
  every key, _ in after { key == left or before.has(key) } and every goal: Goal {
    every counts: Counts {
      every added: Size {
        goal.of_choices(after.entry_list(), counts, added)
          == goal.of_choices(before.entry_list(), counts, added)
            + more * goal.of(left, counts, added)
      }
    }
  }
}

spec fn no_winner_goal(sets: [WinningSet], bag: [Size], calls: Int) -> Goal {
  Goal { question: :no_winner, sets, bag, calls }
}

// Ending these partial draws in every way would give the true counts.
spec fn PartialDraws.is_right(
  self,
  sets: [WinningSet],
  balls: Size,
  groups: [Group],
  bag: [Size],
) -> Bool {
  @are_open(sets, bag) and every calls in 0..=balls {
    no_winner_goal(sets, bag, calls).total(@no_winner) == draws_with_no_winner(sets, balls, calls)
      and @sole_wins(no_winner_goal(sets, bag, calls), groups) == sole_wins(sets, balls, calls)
  }
}

spec fn sum_at(entries: [MapEntry<Mask, Counts>], calls: Int) -> Int {
  entries.sum(entry => count_at(entry.value, calls))
}

proof fn live_members(sets: [WinningSet], alive: Mask) {
  claim every set in live(sets, alive) {
    any at in 0..sets.size { holds(alive, at) and identical(set, sets[at]) }
  }

  claim every at in 0..sets.size {
    if holds(alive, at) { live(sets, alive).count_of(sets[at]) > 0 }
  }

  decreases sets.size

  if sets.size > 0 { live_members(sets[..sets.size - 1], alive) }
}

proof fn live_filtered(sets: [WinningSet], alive: Mask, left: Mask, keeps: fn(WinningSet) -> Bool) {
  require every at in 0..sets.size { holds(left, at) == (holds(alive, at) and keeps(sets[at])) }
  claim identical(live(sets, left), live(sets, alive).filter(keeps))
  decreases sets.size

  if sets.size > 0 { live_filtered(sets[..sets.size - 1], alive, left, keeps) }
}

proof fn live_sets_see_one_group(group: Group, sets: [WinningSet], alive: Mask) {
  require is_group(group, sets), fit_in_a_mask(sets)
  claim shortcuts.are_like(group.numbers, group.numbers[0], live(sets, alive))

  live_members(sets, alive)
}

proof fn split_on_group(alive: Mask, left: Mask, counts: [i128], step: Step, sets: [WinningSet]) {
  require is_group(step.group, sets), fit_in_a_mask(sets)
  require every at: Int {
    left.has(at) == (alive.has(at) and not step.group.needed_by.has(at))
  }

  claim every goal: Goal {
    if goal.is_after(step, sets) {
      goal.before(step).of(alive, counts, 0)
        == goal.of(alive, counts, step.size())
          + goal.of_some(left, counts, step.size(), step.size())
    }
  } by {
    spec group = step.group.numbers
    spec ball = group[0]
    live_filtered(sets, alive, left, set => not set.numbers.has(ball))
    live_sets_see_one_group(step.group, sets, alive)
    shortcuts.whole_group(
      goal.question,
      live(sets, alive),
      counts,
      group,
      ball,
      goal.bag,
      goal.calls,
    )
  }
}

proof fn counts_merged(
  alive: Mask,
  after: [i128],
  before: [i128],
  counts: [i128],
  added: Int,
  ways: Int,
) {
  require shortcuts.is_sum(after, before, counts, added, ways)
  claim every goal: Goal {
    goal.of(alive, [], 0) == 0
      and goal.of(alive, after, 0)
        == goal.of(alive, before, 0) + ways * goal.of(alive, counts, added)
  } by {
    spec sets = live(goal.sets, alive)
    shortcuts.no_draws(goal.question, sets, goal.bag, goal.calls)
    shortcuts.merged(goal.question, sets, after, before, counts, added, ways, goal.bag, goal.calls)
  }
}

proof fn no_ending_after_a_win(goal: Goal, alive: Mask, counts: [i128], step: Step) {
  about goal.of_wins(alive, counts, step)
  claim if goal.is_no_winner_after(step, goal.sets)
      and fit_in_a_mask(goal.sets)
      and is_open(alive, goal.sets, step.bag()) {
    goal.of_wins(alive, counts, step) == 0
  }

  live_members(goal.sets, alive)
  prove every at in 0..goal.sets.size {
    if goal.question is :no_winner and holds(alive, at) and not needs_any(goal.sets[at], goal.bag) {
      goal.of(alive, counts, step.size()) == 0
    }
  } by {
    spec sets = live(goal.sets, alive)
    shortcuts.already_won(sets, goal.sets[at], counts, goal.bag, goal.calls - step.size())
  }
}

// `first` is a set that has just been completed.
proof fn last_ball_from(
  group: Group,
  goal: Goal,
  alive: Mask,
  left: Mask,
  first: Size,
  counts: [i128],
  step: Step,
) {
  spec sets = goal.sets

  require goal.question is :no_winner,
    goal.bag == step.undecided,
    first < sets.size,
    fit_in_a_mask(sets)
  require is_group(group, sets), is_open(alive, sets, step.bag())
  require alive.has(first), not needs_any(sets[first], goal.bag)
  require is_left_of(left, alive, group, sets[first].card, sets)

  spec added = step.size()
  claim endings(
    :sole_winner(group.numbers),
    live(sets, alive),
    counts,
    goal.bag,
    goal.calls - added,
  )
    == if is_open(left, sets, goal.bag) {
      group.numbers.size * goal.of(left, counts, added)
    } else {
      0
    }

  spec last = group.numbers[0]
  spec card = sets[first].card
  live_members(sets, alive)
  live_filtered(sets, alive, left, set => not (set.card == card and set.numbers.has(last)))
  shortcuts.last_ball_in(
    group.numbers,
    last,
    live(sets, alive),
    sets[first],
    counts,
    goal.bag,
    goal.calls - added,
  )
  no_ending_after_a_win(goal, left, counts, step)
}

proof fn no_last_balls_yet(choices: Choices, alive: Mask, step: Step, sets: [WinningSet]) {
  require choices.size == 0
  claim are_last_balls(choices, [], alive, step, sets)

  prove every goal: Goal {
    every counts: Counts { goal.sole([]).of(alive, counts, step.size()) == 0 }
  } by {
    spec calls = goal.calls - step.size()
    shortcuts.last_ball_in_either([], [], live(goal.sets, alive), counts, goal.bag, calls)
  }
}

proof fn one_more_group(
  groups: [Group],
  at: Size,
  alive: Mask,
  left: Mask,
  first: Size,
  step: Step,
  sets: [WinningSet],
) {
  require at < groups.size, first < sets.size, fit_in_a_mask(sets)
  require is_group(groups[at], sets), is_open(alive, sets, step.bag())
  require alive.has(first), not needs_any(sets[first], step.undecided)
  require is_left_of(left, alive, groups[at], sets[first].card, sets)

  spec done = groups[..at]
  spec group = groups[at]
  spec choices = if is_open(left, sets, step.undecided) { group.numbers.size } else { 0 }
  claim every goal: Goal {
    every counts: Counts {
      if goal.is_no_winner_after(step, sets) {
        goal.sole(groups[..at + 1]).of(alive, counts, step.size())
          == goal.sole(done).of(alive, counts, step.size())
            + choices * goal.of(left, counts, step.size())
      }
    }
  } by {
    spec calls = goal.calls - step.size()
    spec earlier = numbers_in(done)
    shortcuts.last_ball_in_either(
      earlier,
      group.numbers,
      live(sets, alive),
      counts,
      goal.bag,
      calls,
    )
    last_ball_from(group, goal, alive, left, first, counts, step)
  }
}

proof fn all_live(sets: [WinningSet], alive: Mask) {
  require every at in 0..sets.size { holds(alive, at) }
  claim identical(live(sets, alive), sets)
}

proof fn count_in_groups(groups: [Group], number: Size) {
  claim numbers_in(groups).count_of(number) == groups.sum(group => group.numbers.count_of(number))
}

proof fn at_the_start(
  partial: PartialDraws,
  alive: Mask,
  grouping: [Group],
  groups: [Group],
  sets: [WinningSet],
  balls: Size,
) {
  require is_grouping(grouping, balls, sets), is_permutation(groups, grouping), fit_in_a_mask(sets)
  require every set in sets {
    needs_any(set, full_bag(balls)) and is_complete(set, full_bag(balls))
  }

  require every at: Int { alive.has(at) == (0 <= at < sets.size) }
  require partial.sole_winner.size == 0,
    partial.no_winner.size == 1,
    partial.no_winner.get(alive) == [1]
  claim are_groups(groups, sets)
  claim partial.is_right(sets, balls, groups, numbers_in(groups))

  spec order = numbers_in(groups)
  permutation_has_same_items(groups, grouping)
  prove every number: Size { order.count_of(number) == full_bag(balls).count_of(number) } by {
    count_in_groups(groups, number)
    permutation_sum(groups, grouping, group => group.numbers.count_of(number))
  }

  prove is_permutation(order, full_bag(balls))
  permutation_has_same_items(full_bag(balls), order)
  all_live(sets, alive)
  prove every calls in 0..=balls {
    endings(:no_winner, sets, [1], order, calls) == draws_with_no_winner(sets, balls, calls)
      and endings(:sole_winner(order), sets, [1], order, calls) == sole_wins(sets, balls, calls)
  } by {
    endings_are_draws(sets, balls, order, calls)
  }
}

proof fn nothing_left(goal: Goal, draws: Draws) {
  require goal.bag.size == 0, are_open(draws, goal.sets, goal.bag)
  claim goal.total(draws)
    == if goal.question is :no_winner { sum_at(draws.entry_list(), goal.calls) } else { 0 }

  prove every entry in draws.entry_list() {
    goal.of(entry.key, entry.value, 0)
      == if goal.question is :no_winner { count_at(entry.value, goal.calls) } else { 0 }
  } by {
    prove live(goal.sets, entry.key).size == 0
  }
}

proof fn at_the_end(partial: PartialDraws, groups: [Group], sets: [WinningSet], balls: Size) {
  require partial.is_right(sets, balls, groups, [])
  claim every calls in 0..=balls {
    sum_at(partial.no_winner.entry_list(), calls) == draws_with_no_winner(sets, balls, calls)
      and sum_at(partial.sole_winner.entry_list(), calls) == sole_wins(sets, balls, calls)
  } by {
    spec goal = no_winner_goal(sets, [], calls)
    nothing_left(goal, partial.no_winner)
    nothing_left(goal, partial.sole_winner)
    nothing_left(goal.sole(groups), partial.no_winner)
  }
}
