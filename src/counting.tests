import bitset { BitSet }
import random
import ./cards { Standard, winning_sets }
import ./samples

fn winning_set(card: Size, numbers: [Size]) -> WinningSet {
  WinningSet { card, numbers: BitSet.of(numbers) }
}

// Bit n - 1 of a draw is set if the number n has been called.
fn winners(draw: Int, sets: [WinningSet]) -> Set<Size> {
  complete = sets.filter(set => set.numbers.list().all(number => ((draw >> (number - 1)) & 1) == 1))
  Set.of(complete.map(set => set.card))
}

// The slow and obvious version, which looks at every draw.
fn count_every_draw(balls: Ball, sets: [WinningSet]) -> Tally {
  winner_counts = List.filled_by(1 << balls, draw => winners(draw, sets).size)
  var no_winner = Counts.filled(balls + 1, 0), sole_winner = Counts.filled(balls + 1, 0)
  for draw, winner_count in winner_counts {
    if winner_count > 0 { continue }
    no_winner[draw.count_ones()] += 1
    for next in 0..balls {
      if winner_counts[draw | (1 << next)] == 1 { sole_winner[draw.count_ones() + 1] += 1 }
    }
  }

  Tally { no_winner, sole_winner }
}

// With so few balls, most sets overlap, and some repeat or contain others.
fn random_sets(edit rng: random.Rng, balls: Ball, how_many: Size) -> List<WinningSet> {
  var sets = List<WinningSet>()
  for _ in 0..how_many {
    var numbers = List<Size>()
    for _ in 0..=rng.below(6) { numbers.push(1 + rng.below(balls)) }
    sets.push(winning_set(rng.below(4), numbers))
  }

  sets
}

test "two cards that share a number" {
  // Of the six pairs, {1, 2} and {2, 3} win. Only {1, 3, 4} doesn't among the triples.
  tally = count_draws(4, [winning_set(0, [1, 2]), winning_set(1, [2, 3])])
  expect tally.no_winner == [1, 4, 4, 1, 0]
  expect tally.sole_winner == [0, 0, 4, 4, 0]
}

test "one card that finishes two sets at once is one winner" {
  expect count_draws(3, [winning_set(0, [1, 2]), winning_set(0, [2, 3])]).sole_winner
    == [0, 0, 4, 1]
  expect count_draws(3, [winning_set(0, [1, 2]), winning_set(1, [2, 3])]).sole_winner
    == [0, 0, 4, 0]
}

test "a card never wins alone if another is just like it" {
  expect count_draws(3, [winning_set(0, [1, 2]), winning_set(1, [1, 2])]).sole_winner
    == [0, 0, 0, 0]
}

test "the counts match a look at every draw" (seed: u64) {
  var rng = random.new(seed)
  balls = Ball(1 + rng.below(9))
  how_many = 1 + rng.below(8)
  sets = random_sets(edit rng, balls, how_many)
  expect count_draws(balls, sets) == count_every_draw(balls, sets)
}

test "the counts match with more sets than a machine word has bits" {
  var rng = random.new(1), sets = List<WinningSet>()
  var numbers = List.filled_by(12, i => Size(i + 1))
  for position in 0..150 {
    rng.shuffle(edit numbers)
    sets.push(winning_set(position % 12, numbers[..6]))
  }

  expect count_draws(12, sets) == count_every_draw(12, sets)
}

// Renumbering changes the order in which the groups are counted.
test "a dozen tickets have the same counts when their numbers are reversed" {
  set_time_limit(120s)
  tickets = samples.tickets(12, 1)
  mirrored = tickets.reversed().map(ticket => ticket.map(square => square.map(n => Ball(91 - n))))
  shapes = each(Standard.line, Standard.two_lines).shapes(samples.ticket_grid)
  expect count_draws(90, winning_sets(tickets, shapes))
    == count_draws(90, winning_sets(mirrored, shapes))
}
