// Counts draws exactly. A draw is the set of numbers that have been called so far.
//
// The count takes one group of numbers at a time, and splits on whether all of it is called. A
// winning set is alive while none of the numbers that it needs has been left uncalled. Partial
// draws with the same live sets have the same future, so they're counted together.
//
// A card wins alone on the last ball if that ball is in every complete set, and those sets are all
// on that card. So when a partial draw first completes a set, the count picks the last ball from
// it. That card's sets that need the ball may then complete or not, so they're dropped, and no
// other set may complete.
import ./cards { Ball, WinningSet }
import ./groups { Group, group_numbers }
import ./mask { Mask }
import ./ordering { cheap_order }

// Counts by the number of balls called. With 90 balls, they stay below 2^94.
pub type Counts = List<i128>

pub type Megabytes = Int where 1 <= it <= 1_000_000

// Two lines on a dozen 90-ball tickets usually take about 120, and an unlucky deal about 600.
pub const usual_memory: Megabytes = 4000

// The winning sets overlap in too many ways to count in the memory that's allowed.
pub data TooTangled {}

pub data Tally {
  // The draws in which no card has won.
  no_winner: Counts,
  // The pairs of a draw and its last ball, where that ball makes the first winner, and only one.
  sole_winner: Counts,
}

// The counts of partial draws, by their live sets.
type Draws = Map<Mask, Counts>

type PartialDraws { no_winner: Draws = Draws(), sole_winner: Draws = Draws() }

// What one group does to each partial draw.
type Step {
  needed_by: Mask,
  // The sets that need no numbers from later groups.
  finished: Mask,
  // The ways to call the whole group, and to leave some of it uncalled.
  all_called: Counts,
  some_uncalled: Counts,
  // How many entries the step may make.
  max_entries: Int,
}

fn Step.new(
  group: Group,
  later: [Group],
  sets: [WinningSet],
  balls: Ball,
  memory: Megabytes,
) -> Step {
  size = group.numbers.size
  undecided = later.flat_map(each => each.numbers)

  // An entry has its counts, its key and about 100 bytes of bookkeeping. Half of the memory is left
  // for the previous step's entries.
  entry_bytes = 16 * (balls - undecided.size + 1) + sets.size / 8 + 100
  Step {
    needed_by: group.needed_by,
    finished: Mask.of(sets, set => not undecided.any(number => set.numbers.has(number))),
    all_called: List.filled_by(size + 1, called => if called == size { i128(1) } else { 0 }),
    some_uncalled: binomials(size)[..size] + [0],
    max_entries: memory * 1_000_000 / 2 / entry_bytes,
  }
}

// Returns the ways to choose 0, 1, … n of n things.
pub fn binomials(n: Size) -> Counts {
  var row: Counts = [1]
  for chosen in 0..n { row.push(row[chosen] * (n - chosen) / (chosen + 1)) }
  row
}

pub fn count_draws(balls: Ball, sets: [WinningSet], memory: Megabytes = usual_memory) -> Tally {
  require sets.all(set => not set.numbers.is_empty())

  groups = cheap_order(group_numbers(balls, sets), sets)
  var partial = PartialDraws {}
  partial.no_winner[Mask.of(sets, _ => true)] = [1]
  for at, group in groups {
    partial = partial.advance(Step(group, groups[at + 1..], sets, balls, memory), sets, groups)
  }

  Tally {
    no_winner: total(partial.no_winner, balls),
    sole_winner: total(partial.sole_winner, balls),
  }
}

fn PartialDraws.advance(
  take self,
  step: Step,
  sets: [WinningSet],
  groups: [Group],
) -> PartialDraws {
  PartialDraws { no_winner, sole_winner } = take self
  var next = PartialDraws {}
  for (alive, counts) in take sole_winner.into_list() {
    add_without_a_win(edit next.sole_winner, alive, counts, step)
    next.check_size(step)
  }

  for (alive, counts) in take no_winner.into_list() {
    add_without_a_win(edit next.no_winner, alive, counts, step)
    for left, choices in last_balls(alive, step, sets, groups) {
      add_draws(edit next.sole_winner, left, counts, step.all_called.map(count => count * choices))
    }

    next.check_size(step)
  }

  next
}

fn PartialDraws.check_size(self, step: Step) {
  if @no_winner.size + @sole_winner.size > step.max_entries { fail TooTangled {} }
}

// Extends the partial draws in each way that completes none of their live sets.
fn add_without_a_win(edit draws: Draws, alive: Mask, counts: [i128], step: Step) {
  add_draws(edit draws, alive.without(step.needed_by), counts, step.some_uncalled)
  if alive.first_common(step.finished) is none {
    add_draws(edit draws, alive, counts, step.all_called)
  }
}

// If calling the step's whole group makes just one card win, this counts the numbers that could be
// the last ball, by the live sets that are left when that card's sets that need them are dropped.
fn last_balls(alive: Mask, step: Step, sets: [WinningSet], groups: [Group]) -> Map<Mask, Int> {
  var choices = Map<Mask, Int>()
  first = alive.first_common(step.finished) else return choices
  complete = alive.common(step.finished)
  on_card = Mask.of(sets, set => set.card == sets[first].card)
  if not on_card.has_all(complete) { return choices }
  for group in groups {
    if group.needed_by.has_all(complete) {
      choices.get_or_insert(alive.without(group.needed_by.common(on_card)), 0) += group.numbers.size
    }
  }

  choices
}

// Adds each of the partial draws in `counts`, extended in each of the `ways`.
fn add_draws(edit draws: Draws, alive: Mask, counts: [i128], ways: [i128]) {
  edit sums = draws.get_or_insert(alive, [])
  sums.grow_to(counts.size + ways.size - 1, 0)
  for added, factor in ways {
    if factor == 0 { continue }
    for called, count in counts { sums[called + added] += count * factor }
  }
}

fn total(draws: Draws, balls: Ball) -> Counts {
  var sums = Counts.filled(balls + 1, 0)
  for _, counts in draws {
    for called, count in counts { sums[called] += count }
  }

  sums
}
