import random
import ./played { Evening, Line, Pattern, SmallCard }
import ./report { plain_lines }
import ./samples { every_kind_of_line }
import ./sections { Mistake }

// Changes one byte, or cuts the file off there.
test "a damaged file is refused or worked out, with no panic" (position: u16, new_byte: u8?) {
  var input = copy every_kind_of_line.bytes
  index = Int(position) % input.size
  if new_byte is some(byte) { input[index] = byte } else { input.truncate(index) }
  _ = work_out(input.utf8_lossy(), Style {}) catch Mistake(_) { return }
}

fn random_card(edit rng: random.Rng) -> SmallCard {
  var numbers = List.filled_by(played.balls, at => at + 1)
  rng.shuffle(edit numbers)
  [numbers[0], numbers[1], numbers[2], if rng.below(4) == 0 { 0 } else { numbers[3] }]
}

fn random_game(edit rng: random.Rng) -> List<Pattern> {
  var prizes = Pattern.all.filter(_ => rng.below(2) == 0)
  if prizes.is_empty() { return [:line] }

  // The last prize usually stays last, so that most games can be played.
  shuffled = if rng.below(8) == 0 { prizes.size } else { prizes.size - 1 }
  rng.shuffle(edit prizes[..shuffled])
  prizes
}

fn random_line(edit rng: random.Rng) -> Line {
  Line { keyword: if rng.below(3) == 0 { :once } else { :game }, prizes: random_game(edit rng) }
}

// A game takes at least 10s, so there are few enough of them to count their orders in an Int.
fn random_evening(edit rng: random.Rng) -> Evening {
  cards = 1 + rng.below(4)
  var lines = List.filled_by(1 + rng.below(3), _ => random_line(edit rng))
  if rng.below(2) == 0 { lines[rng.below(lines.size)].keyword = :finale }
  Evening {
    cards: List.filled_by(cards, _ => random_card(edit rng)),
    lines,
    pace: 10 + rng.below(3),
    check: rng.below(4),
    gap: rng.below(6),
    interval: if rng.below(3) == 0 { none } else { rng.below(12) },
    available: 20 + rng.below(70),
    required: min(1 + rng.below(120), 100),
    start: [none, none, some(60 * rng.below(24 * 60)), some(24 * 60 * 60 - 60)][rng.below(4)],
  }
}

fn expect_as_played(evening: Evening) {
  refusal = evening.refusal()
  style = Style { notation: if evening.is_whole { :whole_percent } else { :fraction } }
  output = work_out(evening.file(), style) catch Mistake(mistake) {
    expect refusal == some((mistake.line else 0, mistake.message))
    return
  }

  expect refusal is none
  expect plain_lines(output.text) == evening.report()
  expect output.has_program == not evening.program().is_empty()
}

test "the whole report matches a room in which every order of the balls is played" (seed: u64) {
  var rng = random.new(seed)
  expect_as_played(random_evening(edit rng))
}

test "with whole percentages too, the report matches that room" (seed: u64) {
  var rng = random.new(seed)
  expect_as_played(Evening { ..random_evening(edit rng), is_whole: true })
}

// The required chance stays, since it's in "(95% sure)" or "95% sure to finish".
fn without_chances(text: Str) -> List<Text> {
  text.lines().map(line => {
    if line.contains("sure") { return line.words().list().join(" ") }
    line.words().map(word => if word.ends_with("%") { "?" } else { word }).join(" ")
  })
}

test "whole percentages change nothing but the chances" (seed: u64) {
  var rng = random.new(seed)
  evening = Evening { ..random_evening(edit rng), required: 50 }
  file = evening.file().replace("50%", "{rng.below(100)}.{rng.below(10)}1%")
  is_brief = rng.below(2) == 0
  usual = work_out(file, Style { is_brief }) catch Mistake(_) { return }
  whole = work_out(file, Style { notation: :whole_percent, is_brief })
  expect without_chances(whole.text) == without_chances(usual.text)
  expect whole.has_program == usual.has_program
}

test "any three prizes, in any order, are played or refused as in that room" {
  var unused = copy Pattern.all[..]
  game = List.filled_by(3, _ => unused.remove(each(0..unused.size)))
  expect_as_played(Evening {
    cards: [[1, 2, 3, 4], [2, 5, 1, each(3, 0)]],
    lines: [Line { prizes: game }],
    pace: 10,
    check: 1,
    gap: 0,
    available: 90,
    required: 50,
  })
}

// Random evenings seldom repeat a game. In these three times, no game fits, only the short one
// does, and there's room for a second turn.
test "however a list repeats its games, each is named once and keeps all of its turns" {
  choices: List<List<Pattern>> = [[:first], [:house], [:line, :house]]
  expect_as_played(Evening {
    cards: [[1, 2, 3, 4], [2, 5, 1, 0]],
    lines: List.filled_by(3, _ => Line { prizes: choices[each(0..3)] }),
    pace: 10,
    check: 1,
    gap: 0,
    available: each(20, 35, 110),
    required: 75,
  })
}

test "each line counts by itself, whatever other lines have the same prizes" {
  choices: List<List<Pattern>> = [[:first], [:house]]
  keywords: List<played.Keyword> = [
    each(:game, :once),
    each(:game, :once, :finale),
    each(:game, :once),
  ]
  expect_as_played(Evening {
    cards: [[1, 2, 3, 4], [2, 5, 1, 0]],
    lines: keywords.map(keyword => Line { keyword, prizes: choices[each(0..2)] }),
    pace: 10,
    check: 1,
    gap: 0,
    available: each(20, 35, 130),
    required: 75,
  })
}

// Random evenings seldom have more than three games.
test "an interval of any length replaces one gap, with a finale or without" {
  expect_as_played(Evening {
    cards: [[1, 2, 3, 4], [2, 5, 1, 0]],
    lines: [
      Line { keyword: each(:game, :finale), prizes: [:line, :house] },
      Line { keyword: :once, prizes: [:house] },
      Line { prizes: [:first] },
    ],
    pace: 10,
    check: 3,
    gap: each(0, 20, 500),
    interval: each(0, 20, 45),
    available: each(90, 125, 190),
    required: 75,
  })
}
