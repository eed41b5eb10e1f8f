import random
import ./played { Evening, Line, Pattern, SmallCard }
import ./sections { Keyword, Mistake, verdict_of }

const every_kind_of_line = """
  balls 9 # few
  card A
  1 2
  * 4
  card
  2 5
  6 9
  pattern p
  x .
  . x
  or
  .x
  x.
  pace 9s
  check 1m
  gap 2m
  interval 1m
  time 9m
  chance 90.5%
  start 23:55
  game p
  once house
  game line, house
  finale line
  """

// Changes one byte, or cuts the file off there.
test "a damaged file is refused or worked out, with no panic" (position: u16, new_byte: u8?) {
  var input = copy every_kind_of_line.bytes
  index = Int(position) % input.size
  if new_byte is some(byte) { input[index] = byte } else { input.truncate(index) }
  _ = work_out(input.utf8_lossy(), Style {}) catch Mistake(_) { return }
}

fn random_card(edit rng: random.Rng) -> SmallCard {
  var numbers = List.filled_by(played.balls, at => at + 1)
  rng.shuffle(edit numbers)
  [numbers[0], numbers[1], numbers[2], if rng.below(4) == 0 { 0 } else { numbers[3] }]
}

fn random_game(edit rng: random.Rng) -> List<Pattern> {
  var prizes = Pattern.all.filter(_ => rng.below(2) == 0)
  if prizes.is_empty() { return [:line] }

  // The last prize usually stays last, so that most games can be played.
  shuffled = if rng.below(8) == 0 { prizes.size } else { prizes.size - 1 }
  rng.shuffle(edit prizes[..shuffled])
  prizes
}

fn random_line(edit rng: random.Rng) -> Line {
  Line { keyword: if rng.below(3) == 0 { :once } else { :game }, prizes: random_game(edit rng) }
}

// A game takes at least 10s, so there are few enough of them to count their orders in an Int.
fn random_evening(edit rng: random.Rng) -> Evening {
  cards = 1 + rng.below(4)
  var lines = List.filled_by(1 + rng.below(3), _ => random_line(edit rng))
  if rng.below(2) == 0 { lines[rng.below(lines.size)].keyword = :finale }
  Evening {
    cards: List.filled_by(cards, _ => random_card(edit rng)),
    lines,
    pace: 10 + rng.below(3),
    check: rng.below(4),
    gap: rng.below(6),
    interval: if rng.below(3) == 0 { none } else { rng.below(12) },
    available: 20 + rng.below(70),
    required: min(1 + rng.below(120), 100),
    start: [none, none, some(60 * rng.below(24 * 60)), some(24 * 60 * 60 - 60)][rng.below(4)],
  }
}

fn plain_lines(text: Str) -> List<Text> {
  text.replace("█", "")
    .lines()
    .map(line => line.words().list().join(" "))
    .filter(line => line != "")
}

fn expect_as_played(evening: Evening) {
  refusal = evening.refusal()
  style = Style { notation: if evening.is_whole { :whole_percent } else { :fraction } }
  output = work_out(evening.file(), style) catch Mistake(mistake) {
    expect refusal == some((mistake.line else 0, mistake.message))
    return
  }

  expect refusal is none
  expect plain_lines(output.text) == evening.report()
  expect output.has_program == not evening.program().is_empty()
}

test "the whole report matches a room in which every order of the balls is played" (seed: u64) {
  var rng = random.new(seed)
  expect_as_played(random_evening(edit rng))
}

test "with whole percentages too, the report matches that room" (seed: u64) {
  var rng = random.new(seed)
  expect_as_played(Evening { ..random_evening(edit rng), is_whole: true })
}

// The required chance stays, since it's in "(95% sure)" or "95% sure to finish".
fn without_chances(text: Str) -> List<Text> {
  text.lines().map(line => {
    if line.contains("sure") { return line.words().list().join(" ") }
    line.words().map(word => if word.ends_with("%") { "?" } else { word }).join(" ")
  })
}

test "whole percentages change nothing but the chances" (seed: u64) {
  var rng = random.new(seed)
  evening = Evening { ..random_evening(edit rng), required: 50 }
  file = evening.file().replace("50%", "{rng.below(100)}.{rng.below(10)}1%")
  is_brief = rng.below(2) == 0
  usual = work_out(file, Style { is_brief }) catch Mistake(_) { return }
  whole = work_out(file, Style { notation: :whole_percent, is_brief })
  expect without_chances(whole.text) == without_chances(usual.text)
  expect whole.has_program == usual.has_program
}

test "any three prizes, in any order, are played or refused as in that room" {
  var unused = copy Pattern.all[..]
  game = List.filled_by(3, _ => unused.remove(each(0..unused.size)))
  expect_as_played(Evening {
    cards: [[1, 2, 3, 4], [2, 5, 1, each(3, 0)]],
    lines: [Line { prizes: game }],
    pace: 10,
    check: 1,
    gap: 0,
    available: 90,
    required: 50,
  })
}

// Random evenings seldom repeat a game. In these three times, no game fits, only the short one
// does, and there's room for a second turn.
test "however a list repeats its games, each is named once and keeps all of its turns" {
  kinds: List<List<Pattern>> = [[:first], [:house], [:line, :house]]
  expect_as_played(Evening {
    cards: [[1, 2, 3, 4], [2, 5, 1, 0]],
    lines: List.filled_by(3, _ => Line { prizes: kinds[each(0..3)] }),
    pace: 10,
    check: 1,
    gap: 0,
    available: each(20, 35, 110),
    required: 75,
  })
}

test "each line counts by itself, whatever other lines have the same prizes" {
  kinds: List<List<Pattern>> = [[:first], [:house]]
  keywords: List<played.Keyword> = [
    each(:game, :once),
    each(:game, :once, :finale),
    each(:game, :once),
  ]
  expect_as_played(Evening {
    cards: [[1, 2, 3, 4], [2, 5, 1, 0]],
    lines: keywords.map(keyword => Line { keyword, prizes: kinds[each(0..2)] }),
    pace: 10,
    check: 1,
    gap: 0,
    available: each(20, 35, 130),
    required: 75,
  })
}

// Random evenings seldom have more than three games.
test "an interval of any length replaces one gap, with a finale or without" {
  expect_as_played(Evening {
    cards: [[1, 2, 3, 4], [2, 5, 1, 0]],
    lines: [
      Line { keyword: each(:game, :finale), prizes: [:line, :house] },
      Line { keyword: :once, prizes: [:house] },
      Line { prizes: [:first] },
    ],
    pace: 10,
    check: 3,
    gap: each(0, 20, 500),
    interval: each(0, 20, 45),
    available: each(90, 125, 190),
    required: 75,
  })
}

// The lines of a good file that has every keyword, though it may leave out `pattern`.
fn random_file(edit rng: random.Rng, has_pattern: Bool) -> List<Text> {
  rows = 1 + rng.below(3)
  columns = 2 + rng.below(4)
  var lines: List<Text> = [
    "balls 15", "pace 9s", "check 1m", "gap 2m", "interval 3m", "time 9m", "chance 90%",
    "start 19:30", "game house", "once line", "finale house",
  ]
  if has_pattern {
    lines.append(["pattern all"] + List.filled(rows, "x ".repeat(columns)))
  }

  var squares = List.filled_by(15, at => "{at + 1}") + ["*"]
  for _ in 0..=rng.below(3) {
    rng.shuffle(edit squares)
    lines.push(["card", "card Wee Morag", "card 7"][rng.below(3)])
    for row in squares[..rows * columns].chunks(columns) { lines.push(row.join(" ")) }
  }

  lines
}

// The slip is made at every use of the keyword, as a habit would be, so the cards still match.
test "a line that's run into a keyword's line is refused, and never left out" (seed: u64) {
  var rng = random.new(seed)
  keyword = each(Keyword.all)
  lines = random_file(edit rng, has_pattern: keyword == :pattern)
  _ = work_out(lines.join("\n"), Style {})

  run_on = lines.map(line => if line.starts_with(keyword.name) { "{line} " } else { "{line}\n" })
  expect work_out(run_on.join(""), Style {}) fails Mistake { .. }
}

// There's time for only the first game.
fn evening_with_pattern(name: Str, keyword: Str) -> Text {
  """
    balls 4
    pace 10s
    time 40s
    chance 100%
    {keyword} {name}, house
    once {name}
    game {name}, line
    pattern {name}
    x .
    card {name}
    1 2
    """
}

test "a pattern's name never changes the games, or how they read under \"No time for\"" {
  mark = Char(u8(each(0x21..0x7f)))
  name = "{each("", "Top", "Top ")}{mark}{each("0", "9 left")}"
  keyword = each("game", "once", "finale")
  output = work_out(evening_with_pattern(name, keyword), Style {}) catch Mistake(mistake) {
    expect mark is ',' | ';' and mistake.line == some(8)
    return
  }

  usual = work_out(evening_with_pattern("NAME", keyword), Style {})
  expect plain_lines(output.text) == plain_lines(usual.text.replace("NAME", name))

  (_, some(left_out)) = output.text.cut_text("No time for:") else panic("two games don't fit")
  expect left_out.split(';').map(game => game.split(',').map(prize => copy prize.trim()))
    == [[name], [name, "line"]]
}

test "any other # starts a comment, which changes nothing" {
  var lines = every_kind_of_line.lines().map(line => copy line)
  at = each(0..lines.size)
  comment = each("#", "# 1", "#two, #2", "##1", "#-1", "#\u{661}", "#1 2", "#0")
  is_named = ["card", "pattern", "game", "once", "finale"].any(word => lines[at].starts_with(word))
  if is_named and comment is "#1 2" | "#0" { return }

  lines[at].add("{each("", " ")}{comment}\n{comment}")
  expect work_out(lines.join("\n"), Style {}) == work_out(every_kind_of_line, Style {})
}

const line_breaks: List<Text> = ["\r", "\u{b}", "\u{c}", "\u{85}", "\u{2028}", "\u{2029}"]

test "no kind of line break hides a line or joins two, wherever it is" {
  lines = every_kind_of_line.lines()
  line = each(1..lines.size)
  comment = each("", " #", " # note ", " #1")
  line_break = line_breaks[each(0..line_breaks.size)]
  gap = each("", " ", "\r", "# ")
  input = "{lines[..line].join("\n")}{comment}{line_break}{gap}{lines[line..].join("\n")}"
  verdict = verdict_of(() => { _ = work_out(input, Style {}) })
  expect verdict.starts_with("{line}: this line has a stray line break")
}

test "a line break with nothing on one side of it changes nothing" {
  line_break = line_breaks[each(0..line_breaks.size)]
  ending = each(
    "\r\n",
    "\r\r\n",
    "\r \n\u{c}",
    " # note{line_break}\n",
    " #{line_break} \t{line_break}\u{a0}\r\n",
  )
  input = "\u{feff}\r{every_kind_of_line.replace("\n", ending)}\r"
  expect work_out(input, Style {}) == work_out(every_kind_of_line, Style {})
}
