// Counts draws exactly. A draw is the set of numbers that have been called so far.
//
// The count takes one group of numbers at a time, and splits on whether all of it is called. A
// winning set is alive while none of the numbers that it needs has been left uncalled. Partial
// draws with the same live sets have the same future, so they're counted together.
import bitset { BitSet }
import ./cards { Ball, WinningSet }
import ./groups { Group, group_numbers, sets_where }

// Counts by the number of balls called. With 90 balls, they stay below 2^94.
pub type Counts = List<i128>

// The counts of partial draws, by the bits of their live sets.
type Draws = Map<List<u64>, Counts>

// What one group does to each partial draw.
type Step {
  needed_by: BitSet,
  // The sets that need no numbers from later groups.
  finishes: BitSet,
  // The ways to call the whole group, and to leave some of it uncalled.
  all_called: Counts,
  some_uncalled: Counts,
}

fn Step.new(group: Group, sets: [WinningSet], decided: BitSet) -> Step {
  size = group.numbers.count()
  var finishes = sets_where(sets, set => decided.has_all(set.numbers))
  finishes.retain_all(group.needed_by)
  Step {
    needed_by: group.needed_by,
    finishes,
    all_called: List.filled_by(size + 1, called => if called == size { i128(1) } else { 0 }),
    some_uncalled: binomials(size)[..size],
  }
}

// Returns the ways to choose 0, 1, … n of n things.
pub fn binomials(n: Size) -> Counts {
  var row: Counts = [1]
  for chosen in 0..n { row.push(row[chosen] * (n - chosen) / (chosen + 1)) }
  row
}

// Returns the number of draws of each size in which no card has won.
pub fn count_draws(balls: Ball, sets: [WinningSet]) -> Counts {
  require sets.all(set => not set.numbers.is_empty())

  var draws = Draws(), decided = BitSet.new()
  draws[sets_where(sets, _ => true).key()] = [1]
  for group in group_numbers(balls, sets) {
    decided.add_all(group.numbers)
    draws = advance(draws, Step(group, sets, decided))
  }

  total(draws, balls)
}

fn advance(take draws: Draws, step: Step) -> Draws {
  var next = Draws()
  for (bits, counts) in take draws.into_list() {
    alive = BitSet.of_words(bits)
    add_draws(edit next, without(alive, step.needed_by), counts, step.some_uncalled)
    if not alive.has_any(step.finishes) { add_draws(edit next, alive, counts, step.all_called) }
  }

  next
}

fn without(take sets: BitSet, removed: BitSet) -> BitSet {
  sets.remove_all(removed)
  sets
}

// Adds each of the partial draws in `counts`, extended in each of the `ways`.
fn add_draws(edit draws: Draws, alive: BitSet, counts: [i128], ways: [i128]) {
  edit sums = draws.get_or_insert(alive.key(), [])
  sums.grow_to(counts.size + ways.size - 1, 0)
  for added, factor in ways {
    if factor == 0 { continue }
    for called, count in counts { sums[called + added] += count * factor }
  }
}

fn total(draws: Draws, balls: Ball) -> Counts {
  var sums = Counts.filled(balls + 1, 0)
  for _, counts in draws {
    for called, count in counts { sums[called] += count }
  }

  sums
}
