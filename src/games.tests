import ./evening { work_out }
import ./report { Style, plain_lines }
import ./room { read_room }
import ./sections { verdict_of }

// The text starts on line 4.
fn games_on_one_card(text: Str) -> List<ListedGame> {
  file = sections.split("card\n1 2 3\n4 * 6\n{text}")
  read(file, read_room(file))
}

fn verdict(text: Str) -> Text {
  verdict_of(() => { _ = games_on_one_card(text) })
}

test "a game may have several prizes" {
  games = games_on_one_card("game corners\ngame line, two-lines,house")
  expect games.map(game => game.prizes.map(prize => prize.name))
    == [["corners"], ["line", "two-lines", "house"]]
}

test "games of every kind are kept in the order listed" {
  expect games_on_one_card("once house\nfinale house\ngame line\nonce line, house")
      .map(game => (game.kind, game.prizes.size))
    == [(:once, 1), (:finale, 1), (:repeated, 1), (:once, 2)]
}

test "prizes are checked in the same way on every kind of line" {
  prizes = each("", "lines", "line, line", "house, line", "line, house")
  expect verdict("{each("once", "finale")} {prizes}") == verdict("game {prizes}")
}

test "there's only one finale" {
  expect verdict("finale house\nfinale {each("line", "house")}") == "5: finale is given twice"
}

test "a drawn pattern is won by any of its shapes" {
  games = games_on_one_card("game big V\npattern big V\nx . X\n. x .\nor\n.x.\nx.x")
  prize = games[0].last_prize()
  expect prize.meaning == "any of 2 drawn shapes"
  expect prize.sets.map(set => set.numbers.list()) == [[1, 3], [2, 4, 6]]
}

test "a pattern that can't be right is refused" {
  expect verdict("pattern {each("", "a,b", "a;b", "a\u{1b}b")}")
    == "4: a pattern needs a name, with no commas, semicolons or control characters"
  expect verdict("pattern line") == "4: there's already a pattern called \"line\""
  expect verdict("pattern p\n{each("", "xxx", "xxx\nxxx\nor")}")
    == "4: each shape needs 2 rows, like the cards"
  expect verdict("pattern p\nxxx\n{each("xx", "x-x")}") == "6: this row needs 3 marks, each x or ."
}

// There's time for only the first game.
fn evening_with_pattern(name: Str, keyword: Str) -> Text {
  """
    balls 4
    pace 10s
    time 40s
    chance 100%
    {keyword} {name}, house
    once {name}
    game {name}, line
    pattern {name}
    x .
    card {name}
    1 2
    """
}

test "a pattern's name never changes the games, or how they read under \"No time for\"" {
  mark = Char(u8(each(0x21..0x7f)))
  name = "{each("", "Top", "Top ")}{mark}{each("0", "9 left")}"
  keyword = each("game", "once", "finale")
  output = work_out(evening_with_pattern(name, keyword), Style {}) catch Mistake(mistake) {
    expect mark is ',' | ';' and mistake.line == some(8)
    return
  }

  usual = work_out(evening_with_pattern("NAME", keyword), Style {})
  expect plain_lines(output.text) == plain_lines(usual.text.replace("NAME", name))

  (_, some(left_out)) = output.text.cut_text("No time for:") else panic("two games don't fit")
  expect left_out.split(';').map(game => game.split(',').map(prize => copy prize.trim()))
    == [[name], [name, "line"]]
}

test "a game that can't be played is refused" {
  expect verdict("") == "0: there are no games, such as \"game line\""
  expect verdict("game lines")
    == "4: \"lines\" isn't one of line, two-lines, house, corners, any-line"
  expect verdict("game") == "4: \"\" isn't one of line, two-lines, house, corners, any-line"
  expect verdict("game line, line") == "4: \"line\" is in this game twice"
  expect verdict("game line, corners, line, house") == "4: \"line\" is in this game twice"
  expect verdict("game house, line, house") == "4: \"house\" is in this game twice"
  expect verdict("game house, line") == "4: \"line\" could be won before \"house\""
  expect verdict("game p\npattern p\n...\n{each("...", ".x.")}")
    == "4: \"p\" would be won before the first call"
}

test "a prize is refused if even one of its shapes could come first" {
  // A row would win both, but a column wins only any-line.
  expect verdict("game line, any-line") == "4: \"any-line\" could be won before \"line\""
  expect verdict("game any-line, line") == "accepted"
}

test "the prizes before the last may be listed in any order" {
  listed = each("corners, line, house", "line, corners, house", "two-lines, corners, line, house")
  expect games_on_one_card("game {listed}")[0].prizes.map(prize => prize.name).join(", ") == listed
}

test "the last prize may be won on the same call as another" {
  // This card has only two rows.
  expect verdict("game {each("house, line, two-lines", "two-lines, line, house")}") == "accepted"
}

test "the last prize is compared with all of the others, and the first that it could beat is named" {
  listed = each("line, house, two-lines", "house, line, two-lines", "house, corners, two-lines")
  file = sections.split("card\n1\n2\n3\ngame {listed}")
  expect read(file, read_room(file)) fails Mistake {
    line: some(5),
    message: "\"two-lines\" could be won before \"house\"",
  }
}

test "two lines can't be won on a card with one row" {
  file = sections.split("card\n1 2\ngame two-lines")
  expect read(file, read_room(file)) fails Mistake {
    message: "\"two-lines\" can't be won on these cards",
    ..,
  }
}

fn games_with_shapes(line: Str, shapes: Size, cards: Size) -> List<ListedGame> {
  drawings = List.filled(shapes, "x.\n").join("or\n")
  file = sections.split("game house\n{line}\npattern p\n{drawings}{"card\n1 2\n".repeat(cards)}")
  read(file, read_room(file))
}

test "a prize's shapes times the cards can be 6500, but no more" {
  (most, cards) = each((6500, 1), (1300, 5), (541, 12))
  line = each("game p", "once p, house", "finale p")
  expect games_with_shapes(line, most, cards)[1].prizes[0].sets.size == most * cards
  expect games_with_shapes(line, most + 1, cards) fails TooManyShapes { line: 2, name: "p", .. }
}

test "a pattern that no game uses can have any number of shapes" {
  expect games_with_shapes("game line", 542, 12).size == 2
}
