// The files that the tests of the whole command give it.

// It's small enough to work out by hand. The cards tie when 2 is the last of 1, 2 and 3.
pub const tiny = """
  balls 4
  card Morag
    1 2
  card Hamish
    2 3
  game house
  pace 10s
  gap 1m
  time 2m10s
  chance 90%

  """

pub const friday: Str = embed "../../examples/friday.txt"
pub const saturday: Str = embed "../../examples/saturday.txt"

// One card, and the pattern "one" for its first number. It needs games, a time and a chance.
pub const one_card = "balls 4\npace 10s\npattern one\nx .\ncard\n1 2\n"

// The card's one number is called within 20s 66.666…% of the time. It needs games, a time and a
// chance.
pub const three_balls = "balls 3\npace 10s\ncard\n1\n"

pub const three_tickets = """
  card
     4 10 27 57 67
     5 11 33 42 69
     8 12 59 74 88
  card
    23 32 49 66 84
     6 12 26 69 71
     7 29 36 57 79
  card
     6 11 50 60 70
    14 35 45 57 89
     7 19 25 63 79
  """

// The game goes on line 6.
pub fn on_three_tickets(game: Str) -> Text {
  """
    pace 12s
    check 45s
    gap 120s
    time 3600s
    chance 95%
    game {game}
    {three_tickets}
    """
}

// A dozen cards, each a column of numbers that overlaps the next.
pub fn tall_cards(rows: Size) -> Text {
  List
    .filled_by(12, card => {
      "card P{card}\n{List.filled_by(rows, row => "{5 * card + row + 1}\n").join("")}"
    })
    .join("")
}
