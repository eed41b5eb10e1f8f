// Reads the balls and the cards from the host's file.
import ./cards { Ball, Card, Grid, max_balls, max_cards }
import ./sections { Mistake, Row, Section }

const usual_balls = 90

pub type Room { pub readonly balls: Ball, pub readonly grid: Grid, pub readonly cards: List<Card> }
  // A dozen is written out, so that this proof fails if `max_cards` is raised.
  claim 1 <= @cards.size <= 12 and every card in @cards { is_playable(card, @grid, @balls) }

// The card fills the grid, and each of its numbers is in the bag and is on it only once.
spec fn is_playable(card: Card, grid: Grid, balls: Int) -> Bool {
  card.size == grid.rows * grid.columns and has_sound_numbers(card, balls)
}

spec fn has_sound_numbers(card: Card, balls: Int) -> Bool {
  every at, square in card {
    if square is some(number) { number <= balls and not card[..at].has(square) }
  }
}

pub fn read_room(file: [Section]) -> Room {
  balls = read_balls(file)
  entered = sections.all(file, :card)
  first = entered.first() else fail Mistake { line: none, message: "there are no cards" }
  if entered.get(max_cards) is some(extra) {
    fail extra.mistake("there can be at most {max_cards} cards")
  }

  top_row = first.rows.first() else fail first.mistake("this card has no rows below it")
  grid = Grid { rows: first.rows.size, columns: top_row.text.words().count() }
  Room { balls, grid, cards: entered.map(section => read_card(section, grid, balls)) }
}

fn read_balls(file: [Section]) -> Ball {
  section = sections.setting(file, :balls) else return usual_balls
  read_ball(section.value) else fail section.mistake("balls has to be from 1 to {max_balls}")
}

fn read_ball(word: Str) -> Ball? { Ball.of(try word.parse_digits(10)) }

// Cards have to be the same size, which catches a number or a row that was left out.
fn read_card(section: Section, grid: Grid, balls: Ball) -> Card {
  claim if succeeds { is_playable(result, grid, balls) }

  check_whole_card(section, grid)
  var card = Card()
  for down, row in section.rows {
    invariant card.size == down * grid.columns and has_sound_numbers(card, balls)

    for word in row.text.words() {
      invariant card.size + _rest.remaining().size
        == down * grid.columns + row.text.word_list().size

      square = read_square(word, row, balls)
      if square is some(number) and card.has(square) {
        fail row.mistake("{number} is on this card twice")
      }

      card.push(square)
    }

    if row.text.words().count() != grid.columns {
      squares = grid.columns.with_noun("square", "squares")
      fail row.mistake("this row needs {squares}, like the first card's top row")
    }
  }

  card
}

// Refuses the mistakes that belong to no one row.
fn check_whole_card(section: Section, grid: Grid) {
  if has_starred_blanks(section.rows) {
    fail section.mistake(
      "this card looks like a ticket with * for its blanks. "
        + "Leave out the blanks, since * is a free square"
    )
  }

  if has_a_row(section.words(), grid) {
    fail section.mistake("this card's name has a row of numbers. Put each row on a line of its own")
  }

  if section.rows.size != grid.rows {
    fail section.mistake("this card needs {grid.rows.with_noun("row", "rows")}, like the first")
  }
}

// A printed 90-ball ticket has nine columns, and four blanks in each row.
fn has_starred_blanks(rows: [Row]) -> Bool {
  not rows.is_empty() and rows.all(row => {
    squares = row.text.words().list()
    squares.size == 9 and squares.count(square => square == "*") >= 4
  })
}

// If every card's top row were taken for its name, their sizes would still match. One number alone
// is a fair name, as in "card 7".
fn has_a_row(name: [Str], grid: Grid) -> Bool {
  runs = name.split_where(word => word != "*" and read_ball(word) is none)
  grid.columns >= 2 and runs.any(squares => squares.size >= grid.columns)
}

fn read_square(word: Str, row: Row, balls: Ball) -> Ball? {
  if word == "*" { return none }
  if read_ball(word) is some(number) and number <= balls { return number }
  fail row.mistake(
    "\"{word}\" isn't a number from 1 to {balls}, or * for a free square. Leave out the blanks"
  )
}
