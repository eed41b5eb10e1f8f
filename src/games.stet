// Reads the patterns and the games from the host's file.
import ./cards { Grid, Shape, Standard, WinningSet, are_sets_for, max_sets, winning_sets }
import ./room { Room }
import ./schedule { Kind }
import ./sections { Keyword, Mistake, Row, Section }
import ./winning { Draw, draw_of, is_complete, is_won }

type Pattern { meaning: Text, shapes: List<Shape> }

// A pattern as it's played on the room's cards.
pub data Prize { name: Text, meaning: Text, sets: List<WinningSet> }

// There would be too many winning sets to plan the prize's count.
pub data TooManyShapes { line: Int, name: Text, shapes: Size, cards: Size }

// A `game`, `once` or `finale` line. It's one run of calls, which goes on until its last prize is
// won. The others may be won in any order.
pub type ListedGame { pub readonly prizes: List<Prize>, pub readonly kind: Kind }
  // However the balls fall, the last prize isn't won before any of the others.
  claim ends_with_last_prize(@prizes)
  claim can_be_planned(@prizes)

spec fn can_be_planned(prizes: [Prize]) -> Bool {
  every prize in prizes { prize.sets.size <= max_sets }
}

spec fn ends_with_last_prize(prizes: [Prize]) -> Bool {
  prizes.last() is some(last) and every prize in prizes { never_comes_before(last, prize) }
}

spec fn never_comes_before(prize: Prize, other: Prize) -> Bool {
  every draw: Draw {
    if is_won(prize.sets, draw.called) { is_won(other.sets, draw.called) }
  }
}

// The prize that a game is timed by.
pub fn ListedGame.last_prize(self) -> read Prize {
  // It's won just when all of the game's prizes are.
  claim every draw: Draw {
    is_won(result.sets, draw.called) == every prize in @prizes { is_won(prize.sets, draw.called) }
  }

  @prizes[@prizes.size - 1]
}

// Prizes with the same name have the same winning sets, so they can share their odds.
pub spec fn names_tell_prizes_apart(games: [ListedGame]) -> Bool {
  every game in games {
    every prize in game.prizes {
      every other in games { is_told_apart(prize, other.prizes) }
    }
  }
}

spec fn is_told_apart(prize: Prize, others: [Prize]) -> Bool {
  every other in others {
    other.name != prize.name or identical(other.sets, prize.sets)
  }
}

// The prize is won by the shapes of the pattern that it names, on any of the room's cards.
spec fn is_as_named(prize: Prize, patterns: Map<Text, Pattern>, room: Room) -> Bool {
  patterns.get(prize.name) is some(pattern)
    and identical(prize.sets, winning_sets(room.cards, pattern.shapes))
    and are_sets_for(prize.sets, room.cards, pattern.shapes)
}

// Every prize is played on all of the room's cards, and on no others.
pub spec fn are_played_in(games: [ListedGame], room: Room) -> Bool {
  every game in games {
    every prize in game.prizes {
      any shapes: List<Shape> { are_sets_for(prize.sets, room.cards, shapes) }
    }
  }
}

pub fn read(file: [Section], room: Room) -> List<ListedGame> {
  claim if succeeds {
    names_tell_prizes_apart(result) and are_played_in(result, room)
  }

  patterns = read_patterns(file, room.grid)
  lines = file.filter_map(section => (section, try kind_of(section.keyword)))
  games = lines.map(((section, kind)) => read_game(section, kind, patterns, room))
  sections.check_not_repeated(file, :finale)
  if games.is_empty() {
    fail Mistake { line: none, message: "there are no games, such as \"game line\"" }
  }

  games
}

table kind_of(keyword: Keyword) -> Kind? {
  :game   => :repeated
  :once   => :once
  :finale => :finale
  else    => none
}

fn read_patterns(file: [Section], grid: Grid) -> Map<Text, Pattern> {
  var patterns = Map<Text, Pattern>()
  for standard in Standard.all {
    patterns[standard.title] = Pattern { meaning: standard.meaning, shapes: standard.shapes(grid) }
  }

  for section in sections.all(file, :pattern) {
    name = section.value
    if name.is_empty() or name.chars.any(char => char is ',' | ';' or char.is_unsafe_to_print()) {
      fail section.mistake(
        "a pattern needs a name, with no commas, semicolons or control characters"
      )
    }

    if patterns.has(name) {
      fail section.mistake("there's already a pattern called \"{name}\"")
    }

    drawings = section.rows.split_where(row => row.text == "or")
    shapes = drawings.map(rows => read_shape(rows, section, grid))
    meaning = if shapes.size == 1 { "as drawn" } else { "any of {shapes.size} drawn shapes" }
    patterns[name] = Pattern { meaning, shapes }
  }

  patterns
}

fn read_shape(rows: [Row], section: Section, grid: Grid) -> Shape {
  if rows.size != grid.rows {
    fail section.mistake("each shape needs {grid.rows.with_noun("row", "rows")}, like the cards")
  }

  var shape = Shape()
  for down, row in rows {
    marks = row.text.lower_ascii().bytes.filter(byte => not byte.is_space())
    if marks.size != grid.columns or marks.any(mark => mark is not 'x' | '.') {
      fail row.mistake("this row needs {grid.columns.with_noun("mark", "marks")}, each x or .")
    }

    for across, mark in marks {
      if mark == 'x' { shape.push(down * grid.columns + across) }
    }
  }

  shape
}

fn read_game(section: Section, kind: Kind, patterns: Map<Text, Pattern>, room: Room) -> ListedGame {
  claim if succeeds {
    every prize in result.prizes { is_as_named(prize, patterns, room) }
  }

  var prizes = List<Prize>()
  for written in section.value.split(',') {
    prize = read_prize(written.trim(), section, patterns, room)
    if prizes.any(earlier => earlier.name == prize.name) {
      fail section.mistake("\"{prize.name}\" is in this game twice")
    }

    prizes.push(prize)
  }

  ListedGame(prizes, kind, section)
}

fn ListedGame.new(take prizes: List<Prize>, kind: Kind, section: Section) -> ListedGame {
  require not prizes.is_empty()
  proved require can_be_planned(prizes)

  // The prizes stay as they were listed, and are refused only if the last could really come early.
  claim if ends_with_last_prize(old prizes) {
    succeeds and identical(result.prizes, old prizes)
  } else {
    fails
  }

  last = prizes[prizes.size - 1]
  for other in prizes[..prizes.size - 1] {
    if could_come_before(last, other) {
      fail section.mistake("\"{last.name}\" could be won before \"{other.name}\"")
    }
  }

  ListedGame { prizes, kind }
}

fn read_prize(name: Str, section: Section, patterns: Map<Text, Pattern>, room: Room) -> Prize {
  // Only a prize that's over the limit is refused for its size. The limit is written out, so that
  // this proof fails if `max_sets` changes.
  claim (fails TooManyShapes)
    == (patterns.get(name) is some(named) and named.shapes.size * room.cards.size > 6500)

  pattern = patterns.get(name)
    else fail section.mistake("\"{name}\" isn't one of {patterns.keys().join(", ")}")
  (shapes, cards) = (pattern.shapes.size, room.cards.size)
  if shapes * cards > max_sets {
    fail TooManyShapes { line: section.line, name, shapes, cards }
  }

  sets = winning_sets(room.cards, pattern.shapes)
  if sets.is_empty() {
    fail section.mistake("\"{name}\" can't be won on these cards")
  }

  if sets.any(set => set.numbers.is_empty()) {
    fail section.mistake("\"{name}\" would be won before the first call")
  }

  Prize { name, meaning: pattern.meaning, sets }
}

fn could_come_before(prize: Prize, other: Prize) -> Bool {
  claim result == not never_comes_before(prize, other)

  // If it can come first, it does when just one of its sets has been called.
  prove every set in prize.sets { is_complete(set, draw_of(set).called) }
  prize.sets.any(set => not other.sets.any(smaller => set.numbers.has_all(smaller.numbers)))
}
