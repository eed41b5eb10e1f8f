// A slow and obvious version of the whole command, for a room with five balls. It plays every order
// of the balls, and shares no code with the real one.

pub const balls = 5

// Two rows of two squares. 0 is a free square.
pub type SmallCard = [Int; 4]

pub table Pattern | title: Str | meaning: Str {
  any_line        | "any-line" | "any row, column or diagonal"
  line            | "line"     | "any one row"
  first           | "first"    | "as drawn"
  house           | "house"    | "every number"
}

pub type Keyword = game | once | finale

pub data Line { keyword: Keyword = :game, prizes: List<Pattern> }

// Times are in seconds, and `required` is in percent. `is_whole` is for --whole, and not --exact.
pub data Evening {
  cards: List<SmallCard>,
  lines: List<Line>,
  pace: Int,
  check: Int,
  gap: Int,
  available: Int,
  required: Int,
  start: Int? = none,
  interval: Int? = none,
  is_whole: Bool = false,
}

fn title(game: [Pattern]) -> Text { game.map(prize => prize.title).join(", ") }

fn Evening.games(self) -> List<List<Pattern>> { @lines.map(line => line.prizes) }

const first_game_line = 10

pub fn Evening.file(self) -> Text {
  var text = "balls {balls}\npattern first\nx .\n. .\n"
  text.add("pace {@pace}s\ncheck {@check}s\ngap {@gap}s\ntime {@available}s\nchance {@required}%\n")
  for line in @lines { text.add("{line.keyword.name} {title(line.prizes)}\n") }
  for card in @cards {
    squares = card.map(number => if number == 0 { "*" } else { "{number}" })
    text.add("card\n{squares[0]} {squares[1]}\n{squares[2]} {squares[3]}\n")
  }

  if @interval is some(interval) { text.add("interval {interval}s\n") }
  if @start is some(start) { text.add("start {time_of_day(start)}\n") }
  text
}

fn every_order() -> List<List<Int>> {
  var built: List<List<Int>> = [[]]
  for ball in 1..=balls {
    built = built.flat_map(order => List.filled_by(ball, at => order[..at] + [ball] + order[at..]))
  }

  built
}

const orders = every_order()

fn has_won(card: SmallCard, pattern: Pattern, called: [Int]) -> Bool {
  marked = card.map(number => number == 0 or called.has(number))
  match pattern {
    :any_line => marked.count(is_marked => is_marked) >= 2
    :line => (marked[0] and marked[1]) or (marked[2] and marked[3])
    :first => marked[0]
    :house => marked.all(is_marked => is_marked)
  }
}

data Win { call: Int, is_shared: Bool }

// The first win in each order of the balls.
fn Evening.wins(self, pattern: Pattern) -> List<Win> {
  orders.map(order => {
    var call = 0
    while not @cards.any(card => has_won(card, pattern, order[..call])) { call += 1 }
    Win { call, is_shared: @cards.count(card => has_won(card, pattern, order[..call])) > 1 }
  })
}

// A game is refused if some order wins its last prize before another. This gives the first such
// game's line in the file, and the message.
pub fn Evening.refusal(self) -> (Int, Text)? {
  for at, game in @games() {
    last = game[game.size - 1]
    endings = @wins(last)
    for prize in game {
      for order, win in @wins(prize) {
        if endings[order].call < win.call {
          return (first_game_line + at, "\"{last.title}\" could be won before \"{prize.title}\"")
        }
      }
    }
  }

  none
}

// How long the game takes in each order of the balls. It goes on until all of its prizes are won.
fn Evening.lengths(self, game: [Pattern]) -> List<Int> {
  var calls = List.filled(orders.size, 0)
  for prize in game {
    for order, win in @wins(prize) { calls[order] = max(calls[order], win.call) }
  }

  calls.map(count => count * @pace + game.size * @check)
}

// The number of games before the interval, or none if they don't have one.
fn Evening.first_half(self, games: [List<Pattern>]) -> Int? {
  if @interval is none or games.size < 2 { return none }

  // These are averages, times the number of orders.
  lengths = games.map(game => @lengths(game).sum())
  gap = @gap * orders.size
  List.filled_by(games.size - 1, at => at + 1).min_by(first_half => {
    first = lengths[..first_half].sum() + (first_half - 1) * gap
    second = lengths[first_half..].sum() + (games.size - first_half - 1) * gap
    ((first - second).abs(), -first_half)
  })
}

// Counts the evenings by when they end.
fn Evening.endings(self, games: [List<Pattern>], first_half: Int?) -> Map<Int, Int> {
  var endings = Map.of_pairs([(-@gap, 1)])
  for at, game in games {
    pause = if first_half == at and @interval is some(interval) { interval } else { @gap }
    lengths = @lengths(game)
    var next = Map<Int, Int>()
    for ending, evenings in endings {
      for length in lengths { next.get_or_insert(ending + pause + length, 0) += evenings }
    }

    endings = next
  }

  endings
}

fn ended_by(endings: Map<Int, Int>, time: Int) -> Int {
  endings.filter((ending, _) => ending <= time).values().sum()
}

// The earliest that the games are over with the required chance, if that's on time.
fn Evening.over_by(self, games: [List<Pattern>], first_half: Int?) -> Int? {
  endings = @endings(games, first_half)
  endings.keys().sorted().first_where(time => {
    time <= @available
      and i128(ended_by(endings, time)) * 100 >= i128(endings.values().sum()) * @required
  })
}

fn Evening.fits(self, games: [List<Pattern>]) -> Bool {
  @over_by(games, @first_half(games)) is not none
}

// With five balls, one game's chance is a multiple of 10%, so it never rounds up to the required
// one.
fn Evening.on_time(self, games: [List<Pattern>]) -> Text {
  endings = @endings(games, @first_half(games))
  @chance(ended_by(endings, @available), endings.values().sum())
}

fn Evening.finale(self) -> List<List<Pattern>> {
  @lines.filter(line => line.keyword == :finale).map(line => line.prizes)
}

pub fn Evening.program(self) -> List<List<Pattern>> {
  if not @finale().is_empty() and not @fits(@finale()) { return [] }
  var program = List<List<Pattern>>(), skipped = 0
  var queue = @lines.filter(line => line.keyword != :finale)
  while skipped < queue.size {
    line = queue.remove(0)
    skipped += 1
    if @fits(program + [line.prizes] + @finale()) {
      program.push(line.prizes)
      skipped = 0
      if line.keyword == :once { continue }
    }

    queue.push(line)
  }

  program + @finale()
}

fn fraction(part: Int, whole: Int) -> Text {
  if part % whole == 0 { return "{part / whole}" }
  "{part / part.gcd(whole)}/{whole / part.gcd(whole)}"
}

fn whole_percent(part: Int, whole: Int) -> Text {
  // Of two that are equally near, this takes the first, which is the higher.
  nearest = List
      .filled_by(101, at => 100 - at)
      .min_by(percent => (i128(part) * 100 - i128(whole) * percent).abs())
    else panic("there are 101")
  if nearest == 0 and part > 0 { return "<1%" }
  if nearest == 100 and part < whole { return ">99%" }
  "{nearest}%"
}

fn Evening.chance(self, part: Int, whole: Int) -> Text {
  if @is_whole { whole_percent(part, whole) } else { fraction(part, whole) }
}

fn clock(seconds: Int) -> Text {
  "0:{(seconds / 60).zero_pad(2)}:{(seconds % 60).zero_pad(2)}"
}

// The first whole minute that isn't before this second.
fn time_of_day(second: Int) -> Text {
  var hour = 0, minute = 0
  for _ in 0..second by 60 {
    minute = (minute + 1) % 60
    if minute == 0 { hour = (hour + 1) % 24 }
  }

  "{hour.zero_pad(2)}:{minute.zero_pad(2)}"
}

fn Evening.shown(self, time: Int) -> Text {
  @start.map(start => time_of_day(start + time)) else clock(time)
}

fn Evening.prize_lines(self, prize: Pattern) -> List<Text> {
  wins = @wins(prize)
  calls = wins.map(win => win.call).sorted()
  (earliest, latest) = (calls[0], calls[calls.size - 1])
  tenths = (calls.sum() * 10 + calls.size / 2) / calls.size
  var lines: List<Text> = [
    "Prize: {prize.title} ({prize.meaning})",
    "First won between calls {earliest} and {latest}, after {tenths / 10}.{tenths % 10} on average.",
    "Chance that it's shared: {@chance(wins.count(win => win.is_shared), wins.size)}",
    "Call Time First win Won by now Shared if won now",
  ]
  for call in earliest..=latest {
    now = wins.filter(win => win.call == call)
    by_now = @chance(wins.count(win => win.call <= call), wins.size)
    shared = @chance(now.count(win => win.is_shared), now.size)
    lines.push("{call} {clock(call * @pace)} {@chance(now.size, wins.size)} {by_now} {shared}")
  }

  lines
}

fn Evening.program_lines(self) -> List<Text> {
  // Each game is named once, where it was first listed.
  var named = List<List<Pattern>>()
  for game in @games() { named.push_unique(game) }

  program = @program()
  if program.is_empty() and @finale() is [finale] {
    return [
      "No program: the finale isn't {@required}% sure to finish in {clock(@available)}",
      "Prizes Chance of finishing on time",
      "{title(finale)} {@on_time([finale])}",
    ]
  }

  if program.is_empty() {
    return [
      "No program: no game is {@required}% sure to finish in {clock(@available)}",
      "Prizes Chance of finishing on time",
    ] + named.map(game => "{title(game)} {@on_time([game])}")
  }

  from = @start.map(start => " from {time_of_day(start)}") else ""
  var lines: List<Text> = [
    "Program: {program.size.with_noun("game", "games")} in {clock(@available)}{from}",
    "Chance of finishing on time: {@on_time(program)}",
    "Game Prizes Over by ({@required}% sure)",
  ]
  first_half = @first_half(program)
  for at, game in program {
    time = @over_by(program[..at + 1], first_half) else panic("the game was added because it fits")
    lines.push("{at + 1} {title(game)} {@shown(time)}")
    if first_half == at + 1 and @interval is some(interval) {
      lines.push("Interval {@shown(time + interval)}")
    }
  }

  left_out = named.filter(game => not program.has(game)).map(game => title(game))
  if not left_out.is_empty() { lines.push("No time for: {left_out.join("; ")}") }
  lines
}

// The report with --exact or --whole, without its bars, blank lines and padding.
pub fn Evening.report(self) -> List<Text> {
  var prizes = List<Pattern>()
  for prize in @games().flat_map(game => game) { prizes.push_unique(prize) }
  room = "Room: {@cards.size} card{if @cards.size == 1 { "" } else { "s" }}, {balls} balls"
  [room] + prizes.flat_map(prize => @prize_lines(prize)) + @program_lines()
}
