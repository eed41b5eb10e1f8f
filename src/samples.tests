// Cards of real sizes, for the tests of several modules.
import random
import ./cards { Ball, Card, Grid }

pub const ticket_grid = Grid { rows: 3, columns: 5 }

// Each ticket is dealt from all 90 numbers, so tickets overlap more than those of one strip do.
pub fn tickets(how_many: Size, seed: u64) -> List<Card> {
  var rng = random.new(seed), numbers = List.filled_by(90, i => Ball(i + 1)), dealt = List<Card>()
  for _ in 0..how_many {
    rng.shuffle(edit numbers)
    dealt.push(numbers[..15].map(number => some(number)))
  }

  dealt
}
