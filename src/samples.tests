// Cards, games and a file for the tests of several modules.
import random
import ./cards { Ball, Card, Grid, winning_sets }
import ./odds
import ./schedule { Game }

pub const ticket_grid = Grid { rows: 3, columns: 5 }

// Each ticket is dealt from all 90 numbers, so tickets overlap more than those of one strip do.
pub fn tickets(how_many: Size, seed: u64) -> List<Card> {
  var rng = random.new(seed), numbers = List.filled_by(90, i => Ball(i + 1)), dealt = List<Card>()
  for _ in 0..how_many {
    rng.shuffle(edit numbers)
    dealt.push(numbers[..15].map(number => some(number)))
  }

  dealt
}

// A game with four balls and one card, which needs this many of them.
pub fn game_needing(numbers: Size) -> Game {
  sets = winning_sets([[1, 2, 3, 4]], [List.filled_by(numbers, position => position)])
  length = odds.of_prize(4, sets) catch _ { panic("one card is never tangled") }
  Game { name: "{numbers}", prizes: 1, length }
}

// A small, good file that has every keyword.
pub const every_kind_of_line = """
  balls 9 # few
  card A
  1 2
  * 4
  card
  2 5
  6 9
  pattern p
  x .
  . x
  or
  .x
  x.
  pace 9s
  check 1m
  gap 2m
  interval 1m
  time 9m
  chance 90.5%
  start 23:55
  game p
  once house
  game line, house
  finale line
  """
