import bitset { BitSet }
import random
import ./cards { Card, Standard, winning_sets }
import ./counting { binomials }
import ./groups { group_numbers }
import ./ordering { cheap_order }
import ./recount { Checksums, checksum }
import ./samples

fn ticket_sets(tickets: [Card], pattern: Standard) -> List<WinningSet> {
  winning_sets(tickets, pattern.shapes(samples.ticket_grid))
}

fn Chance.float(self) -> F64 {
  @part.to_integer().divide_to_float(@whole.to_integer()) else panic("a chance is at most 1")
}

test "two cards that share a number" {
  // The cards tie when 2 is the last of 1, 2 and 3 to be called.
  odds = of_prize(4, winning_sets([[1, 2], [2, 3]], [[0, 1]]))
  expect List.filled_by(5, call => odds.first_on(call).fraction())
    == ["0", "0", "1/3", "5/12", "1/4"]
  expect List.filled_by(5, call => odds.won_by(call).fraction()) == ["0", "0", "1/3", "3/4", "1"]
  expect odds.is_shared().fraction() == "1/3"
  expect odds.is_shared_on(1) is none
  expect odds.is_shared_on(3)?.fraction() == "1/5"
  expect (odds.earliest_call(), odds.latest_call(), odds.average_tenths()) == (2, 4, 29)
}

test "one ticket's house needs the last ball one time in six, and is never shared" {
  odds = of_prize(90, ticket_sets(samples.tickets(1, 1), :house))
  expect odds.first_on(15).fraction() == "1/45795673964460816"
  expect odds.first_on(90).fraction() == "1/6"
  expect odds.is_shared().is_impossible()
}

// The proofs don't rule out an overflow, and these have the largest groups and counts.
test "a card may need every ball, or just one" {
  every_ball: Card = List.filled_by(90, at => some(Ball(at + 1)))
  everything = winning_sets([every_ball, every_ball], [List.filled_by(90, at => Size(at))])
  expect of_prize(90, everything).first_on(90).is_certain()
  expect of_prize(90, everything).is_shared().is_certain()
  expect of_prize(90, winning_sets([every_ball], [[0]])).won_by(45).fraction() == "1/2"

  any_ball = of_prize(90, winning_sets([every_ball], List.filled_by(90, at => [Size(at)])))
  expect any_ball.first_on(1).is_certain() and any_ball.is_shared().is_impossible()
}

test "a dozen copies of a ticket win no sooner than one does, and always share" {
  ticket = samples.tickets(1, 1)[0]
  alone = of_prize(90, ticket_sets([ticket], :line))
  copies = of_prize(90, ticket_sets(List.filled(12, ticket), :line))
  expect every call in 0..=90 {
    copies.first_on(call).fraction() == alone.first_on(call).fraction()
  }

  expect copies.is_shared().is_certain()
}

test "a dozen tickets' house matches inclusion and exclusion" {
  sets = ticket_sets(samples.tickets(12, 2), :house)
  var won = List.filled(91, i128(0))
  for chosen in 1..1 << 12 {
    var needed = BitSet.new()
    for card, set in sets {
      if ((chosen >> card) & 1) == 1 { needed.add_all(set.numbers) }
    }

    sign = if chosen.count_ones() % 2 == 1 { 1 } else { -1 }
    for others, ways in binomials(90 - needed.count()) {
      won[needed.count() + others] += sign * ways
    }
  }

  odds = of_prize(90, sets)
  for call, draws in binomials(90) {
    expected = Chance { part: natural(won[call]), whole: natural(draws) }
    expect odds.won_by(call).fraction() == expected.fraction()
  }
}

// How many of `all` equally likely things have this chance.
fn Chance.share_of(self, all: i128) -> i128 {
  share = divide_exactly(@part.mul(natural(all)), @whole)
  share.to_integer().to_i128() else panic("a share is at most the whole")
}

test "each call's odds for a dozen tickets match a second, exact count" {
  set_time_limit(120s)
  pattern = each(Standard.line, Standard.two_lines, Standard.house, Standard.corners)
  sets = ticket_sets(samples.tickets(12, 4), pattern)
  odds = of_prize(90, sets)
  var no_winner = List<i128>(), sole_winner = List<i128>(), shared = Nat.zero()
  for call, draws in binomials(90) {
    no_winner.push(draws - odds.won_by(call).share_of(draws))
    wins = odds.first_on(call).share_of(draws * call)
    ties = odds.is_shared_on(call)?.share_of(wins) else 0
    sole_winner.push(wins - ties)
    if call > 0 {
      shared = shared.add(natural(ties).mul(factorial(call - 1)).mul(factorial(90 - call)))
    }
  }

  order = cheap_order(group_numbers(90, sets), sets).flat_map(group => group.numbers)
  expect recount.count(order, sets, 12)
    == Checksums { no_winner: checksum(no_winner), sole_winner: checksum(sole_winner) }
  expect odds.is_shared().fraction() == Chance { part: shared, whole: factorial(90) }.fraction()
}

// Plays one game, and returns its winning call and whether the prize was shared.
fn play(edit rng: random.Rng, sets: [(Size, List<Size>)]) -> (Int, Bool) {
  var call_of = List.filled_by(90, i => i + 1), card_wins_on = [90 + 1; 12]
  rng.shuffle(edit call_of)
  for (card, numbers) in sets {
    var complete_on = 0
    for number in numbers { complete_on = max(complete_on, call_of[number - 1]) }
    card_wins_on[card] = min(card_wins_on[card], complete_on)
  }

  card_wins_on.sort()
  (card_wins_on[0], card_wins_on[1] == card_wins_on[0])
}

// 0.01 is four standard deviations or more, and the seed is fixed.
test "a dozen tickets match 40,000 games that are played out" {
  set_time_limit(120s)
  sets =
    ticket_sets(samples.tickets(12, 3), each(Standard.line, Standard.two_lines, Standard.house))
  listed = sets.map(set => (set.card, set.numbers.list()))
  var rng = random.new(1), games = List<(Int, Bool)>()
  for _ in 0..40_000 { games.push(play(edit rng, listed)) }

  odds = of_prize(90, sets)
  expect (odds.is_shared().float() - F64(games.count(game => game.1)) / 40_000.0).abs() < 0.01
  for call in 0..=90 {
    won = F64(games.count(game => game.0 <= call)) / 40_000.0
    expect (odds.won_by(call).float() - won).abs() < 0.01
  }
}
