// Counts draws exactly. A draw is the set of numbers that have been called so far.
//
// The count takes one group of numbers at a time, and splits on whether all of it is called. A
// winning set is alive while none of the numbers that it needs has been left uncalled. Partial
// draws with the same live sets have the same future, so they're counted together.
//
// A card wins alone on the last ball if that ball is in every complete set, and those sets are all
// on that card. So when a partial draw first completes a set, the count picks the last ball from
// it. That card's sets that need the ball may then complete or not, so they're dropped, and no
// other set may complete.
import bitset { BitSet }
import ./cards { Ball, WinningSet }
import ./groups { Group, group_numbers, sets_where }
import ./ordering { cheap_order }

// Counts by the number of balls called. With 90 balls, they stay below 2^94.
pub type Counts = List<i128>

pub type Megabytes = Int where 1 <= it <= 1_000_000

// Two lines on a dozen 90-ball tickets usually take about 120, and an unlucky deal about 600.
pub const usual_memory: Megabytes = 4000

// The winning sets overlap in too many ways to count in the memory that's allowed.
pub data TooTangled {}

pub data Tally {
  // The draws in which no card has won.
  no_winner: Counts,
  // The pairs of a draw and its last ball, where that ball makes the first winner, and only one.
  sole_winner: Counts,
}

// The counts of partial draws, by the bits of their live sets.
type Draws = Map<List<u64>, Counts>

type PartialDraws { no_winner: Draws = Draws(), sole_winner: Draws = Draws() }

// What one group does to each partial draw.
type Step {
  needed_by: BitSet,
  // The sets that need no numbers from later groups.
  finishes: BitSet,
  // The ways to call the whole group, and to leave some of it uncalled.
  all_called: Counts,
  some_uncalled: Counts,
  // How many entries the step may make.
  max_entries: Int,
}

fn Step.new(group: Group, sets: [WinningSet], decided: BitSet, memory: Megabytes) -> Step {
  size = group.numbers.count()

  // An entry has its counts, its key and about 100 bytes of bookkeeping. Half of the memory is left
  // for the previous step's entries.
  entry_bytes = 16 * (decided.count() + 1) + sets.size / 8 + 100
  Step {
    needed_by: group.needed_by,
    finishes: common(sets_where(sets, set => decided.has_all(set.numbers)), group.needed_by),
    all_called: List.filled_by(size + 1, called => if called == size { i128(1) } else { 0 }),
    some_uncalled: binomials(size)[..size] + [0],
    max_entries: memory * 1_000_000 / 2 / entry_bytes,
  }
}

// Returns the ways to choose 0, 1, … n of n things.
pub fn binomials(n: Size) -> Counts {
  var row: Counts = [1]
  for chosen in 0..n { row.push(row[chosen] * (n - chosen) / (chosen + 1)) }
  row
}

pub fn count_draws(balls: Ball, sets: [WinningSet], memory: Megabytes = usual_memory) -> Tally {
  require sets.all(set => not set.numbers.is_empty())

  groups = cheap_order(group_numbers(balls, sets), sets)
  var partial = PartialDraws {}, decided = BitSet.new()
  partial.no_winner[sets_where(sets, _ => true).key()] = [1]
  for group in groups {
    decided.add_all(group.numbers)
    partial = partial.advance(Step(group, sets, decided, memory), sets, groups)
  }

  Tally {
    no_winner: total(partial.no_winner, balls),
    sole_winner: total(partial.sole_winner, balls),
  }
}

fn PartialDraws.advance(
  take self,
  step: Step,
  sets: [WinningSet],
  groups: [Group],
) -> PartialDraws {
  PartialDraws { no_winner, sole_winner } = take self
  var next = PartialDraws {}
  for (bits, counts) in take sole_winner.into_list() {
    add_without_a_win(edit next.sole_winner, BitSet.of_words(bits), counts, step)
    next.check_size(step)
  }

  for (bits, counts) in take no_winner.into_list() {
    alive = BitSet.of_words(bits)
    add_without_a_win(edit next.no_winner, alive, counts, step)
    for dropped, choices in last_balls(alive, step, sets, groups) {
      ways = step.all_called.map(count => count * choices)
      add_draws(edit next.sole_winner, without(copy alive, BitSet.of_words(dropped)), counts, ways)
    }

    next.check_size(step)
  }

  next
}

fn PartialDraws.check_size(self, step: Step) {
  if @no_winner.size + @sole_winner.size > step.max_entries { fail TooTangled {} }
}

// Extends the partial draws in each way that completes none of their live sets.
fn add_without_a_win(edit draws: Draws, alive: BitSet, counts: [i128], step: Step) {
  add_draws(edit draws, without(alive, step.needed_by), counts, step.some_uncalled)
  if not alive.has_any(step.finishes) { add_draws(edit draws, alive, counts, step.all_called) }
}

// If calling the step's whole group makes just one card win, this counts the numbers that could be
// the last ball, by the bits of that card's sets that need them.
fn last_balls(
  alive: BitSet,
  step: Step,
  sets: [WinningSet],
  groups: [Group],
) -> Map<List<u64>, Int> {
  var choices = Map<List<u64>, Int>()
  complete = common(alive, step.finishes)
  first = complete.first_from(0) else return choices
  on_card = sets_where(sets, set => set.card == sets[first].card)
  if not on_card.has_all(complete) { return choices }
  for group in groups {
    if group.needed_by.has_all(complete) {
      choices.get_or_insert(common(group.needed_by, on_card).key(), 0) += group.numbers.count()
    }
  }

  choices
}

fn common(take sets: BitSet, others: BitSet) -> BitSet {
  sets.retain_all(others)
  sets
}

fn without(take sets: BitSet, removed: BitSet) -> BitSet {
  sets.remove_all(removed)
  sets
}

// Adds each of the partial draws in `counts`, extended in each of the `ways`.
fn add_draws(edit draws: Draws, alive: BitSet, counts: [i128], ways: [i128]) {
  edit sums = draws.get_or_insert(alive.key(), [])
  sums.grow_to(counts.size + ways.size - 1, 0)
  for added, factor in ways {
    if factor == 0 { continue }
    for called, count in counts { sums[called + added] += count * factor }
  }
}

fn total(draws: Draws, balls: Ball) -> Counts {
  var sums = Counts.filled(balls + 1, 0)
  for _, counts in draws {
    for called, count in counts { sums[called] += count }
  }

  sums
}
