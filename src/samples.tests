// Cards and games for the tests of several modules.
import random
import ./cards { Ball, Card, Grid, winning_sets }
import ./odds
import ./schedule { Game }

pub const ticket_grid = Grid { rows: 3, columns: 5 }

// Each ticket is dealt from all 90 numbers, so tickets overlap more than those of one strip do.
pub fn tickets(how_many: Size, seed: u64) -> List<Card> {
  var rng = random.new(seed), numbers = List.filled_by(90, i => Ball(i + 1)), dealt = List<Card>()
  for _ in 0..how_many {
    rng.shuffle(edit numbers)
    dealt.push(numbers[..15].map(number => some(number)))
  }

  dealt
}

// A game with four balls and one card, which needs this many of them.
pub fn game_needing(numbers: Size) -> Game {
  sets = winning_sets([[1, 2, 3, 4]], [List.filled_by(numbers, position => position)])
  length = odds.of_prize(4, sets) catch _ { panic("one card is never tangled") }
  Game { name: "{numbers}", prizes: 1, length }
}
