import random
import ./samples
import ./sections { verdict_of }

fn room_in(text: Str) -> Room { read_room(sections.split(text)) }

fn verdict(text: Str) -> Text {
  verdict_of(() => { _ = room_in(text) })
}

test "cards are read row by row" {
  expect room_in("card Morag\n1 90\n* 04\ncard\n5 6\n7 1") == Room {
    balls: 90,
    grid: Grid { rows: 2, columns: 2 },
    cards: [[1, 90, none, 4], [5, 6, 7, 1]],
  }
}

test "there can be a dozen cards" {
  expect verdict("card\n1\n".repeat(12)) == "accepted"
  expect verdict("card\n1\n".repeat(13)) == "25: there can be at most 12 cards"
  expect verdict("") == "0: there are no cards"
}

test "a card that can't be right is refused" {
  expect verdict("card") == "1: this card has no rows below it"
  expect verdict("card\n1\ncard") == "3: this card needs 1 row, like the first"
  expect verdict("card\n1 2\n3 1") == "3: 1 is on this card twice"
  expect verdict("card\n1 2\n3") == "3: this row needs 2 squares, like the first card's top row"
  expect verdict("card\n1\n2\ncard\n3") == "4: this card needs 2 rows, like the first"
  word = each("0", "76", "-1", "1,", "99999999999999999999")
  expect verdict("card\n{word}\nballs 75")
    == "2: \"{word}\" isn't a number from 1 to 75, or * for a free square. Leave out the blanks"
}

test "a top row that's typed beside `card` isn't taken for the card's name" {
  name = each("", "Morag ", "12 ")
  expect verdict("card {name}4 10 {each("27", "*")} 57 67\n5 11 33 42 69\n8 12 59 74 88")
    == "1: this card's name has a row of numbers. Put each row on a line of its own"
}

test "a card's name may have numbers in it" {
  expect verdict("card {each("7", "book 3 7", "1 2 spare 3", "2027 1 8")}\n1 2 3") == "accepted"
  expect verdict("card 1 2 3 spare\n1 2 3").starts_with("1: this card's name has a row")
  expect verdict("card 7\n1\n2") == "accepted"
}

test "the number of balls is checked" {
  expect verdict("balls {each("0", "91", "")}") == "1: balls has to be from 1 to 90"
  expect verdict("balls 75\nballs 75") == "2: balls is given twice"
}

// A ticket's lines, with this mark in the four blanks of each row, or with the blanks left out.
fn typed_ticket(ticket: Card, blank: Str, edit rng: random.Rng) -> Text {
  var text = "card\n"
  for row in ticket.chunks(5) {
    var squares = row.map(square => if square is some(number) { "{number}" } else { "*" })
    for _ in 0..4 { squares.insert(rng.below(squares.size + 1), blank) }
    text.add("{squares.join(" ")}\n")
  }

  text
}

test "however a ticket's blanks are marked, the host is told to leave them out" (seed: u64) {
  var rng = random.new(seed), tickets = samples.tickets(1 + rng.below(12), seed)
  tickets[0][rng.below(15)] = none
  plain = tickets.map(ticket => typed_ticket(ticket, "", edit rng))
  expect room_in(plain.join("")).cards == tickets

  // The habit may begin at any ticket.
  blank = each("*", "-", ".", "_", "0", "x", "**")
  first = each(0, rng.below(tickets.size))
  marked = tickets[first..].map(ticket => typed_ticket(ticket, blank, edit rng))
  expect verdict(plain[..first].join("") + marked.join("")).contains("Leave out the blanks")
}

test "* is a free square, unless every row has nine squares and four or more of them are *" {
  columns = each(8, 9, 10)
  free_by_row = [each(0, 3, 4, 8), each(3, 4, 5), each(3, 4)].first_items(each(1, 3))
  var text = "card\n", card = Card()
  for free in free_by_row {
    for across in 0..columns {
      card.push(if across < free { none } else { Ball(card.size + 1) })
      text.add(if across < free { "* " } else { "{card.size} " })
    }

    text.add("\n")
  }

  if columns == 9 and free_by_row.all(free => free >= 4) {
    expect verdict(text).starts_with("1: this card looks like a ticket")
  } else {
    expect room_in(text).cards == [card]
  }
}

type NameWord = morag | book_number | ball | year | star

fn name_of(words: [NameWord]) -> Text {
  words.map(word => ["Morag", "No.3", "7", "2027", "*"][Int(word)]).join(" ")
}

fn some_squares(how_many: Size, edit rng: random.Rng) -> List<Text> {
  List.filled_by(how_many, at => if rng.below(5) == 0 { "*" } else { "{10 * at + 1}" })
}

test "a top row is never lost, whatever is typed on each side of it" (
  before: List<NameWord>,
  after: List<NameWord>,
  seed: u64,
) {
  var rng = random.new(seed)
  columns = each(2..=9)
  top_row = some_squares(columns, edit rng).join(each(" ", "\t "))
  next_row = List.filled_by(columns, at => "{10 * at + 2}").join(" ")
  (ahead, behind) = each((" ", " "), (" #1 ", " "), ("#1 ", " "), (" ", " #1 "), (" ", "#1 "))
  expect verdict("card{ahead}{name_of(before)} {top_row}{behind}{name_of(after)}\n{next_row}")
    .ends_with("Put each row on a line of its own")
}

test "a name is only a label if its squares are never a whole row together" (seed: u64) {
  var rng = random.new(seed)
  columns = each(2..=9)
  name = List
    .filled_by(3, _ => some_squares(rng.below(columns), edit rng).join(" "))
    .join(each(" Morag ", " 2027 ", " 0 "))
  row = List.filled_by(columns, at => "{at + 1}").join(" ")
  expect room_in("card {name}\n{row}") == room_in("card\n{row}")
}
