// The text that the host reads.
import unicode
import ./chance { Chance, required_text, rounded_ratio }
import ./games { Prize }
import ./odds { Odds }
import ./program { Program, Required, finale_of }
import ./room { Room }
import ./schedule { Game, Pace, Schedule, Timing }

const longest_bar = 30

// How a chance is written: 13.33%, 13% or 2/15.
pub type Notation = percent | whole_percent | fraction

pub data Style { notation: Notation = :percent, is_brief: Bool = false }

pub data CountedPrize { prize: read Prize, odds: Odds }

// By name, in the order that the games first name them.
pub type CountedPrizes = Map<Text, CountedPrize>

fn Style.show(self, chance: Chance) -> Text {
  match @notation {
    :percent => chance.percent()
    :whole_percent => chance.whole_percent()
    :fraction => chance.fraction()
  }
}

fn Style.show_short_of(self, chance: Chance, required: Required) -> Text {
  match @notation {
    :percent => chance.percent_short_of(required)
    :whole_percent => chance.whole_percent_short_of(required)
    :fraction => chance.fraction()
  }
}

// The room, each prize's odds and then the program, with blank lines between them.
pub fn full_text(
  room: Room,
  prizes: CountedPrizes,
  menu: [Game],
  offer: Program?,
  timing: Timing,
  required: Required,
  style: Style,
) -> Text {
  var parts =
    prizes.map((_, counted) => prize_text(counted.prize, counted.odds, timing.pace, style))
  parts.push(match offer {
    some(program) => program_text(program, menu, timing, required, style)
    none => no_program_text(menu, timing, required, style)
  })

  "{room_text(room)}\n{parts.join("\n")}"
}

pub fn room_text(room: Room) -> Text {
  "Room: {room.cards.size.with_noun("card", "cards")}, {room.balls.with_noun("ball", "balls")}\n"
}

fn prize_text(prize: Prize, odds: Odds, pace: Pace, style: Style) -> Text {
  average = odds.average_tenths()
  summary = """
    Prize: {prize.name} ({prize.meaning})
    First won between calls {odds.earliest_call()} and {odds.latest_call()}, after {average / 10}.{average % 10} on average.
    Chance that it's shared: {style.show(odds.is_shared())}

    """
  if style.is_brief { summary } else { "{summary}\n{call_table(odds, pace, style)}" }
}

fn call_table(odds: Odds, pace: Pace, style: Style) -> Text {
  var rows: List<List<Text>> = [["Call", "Time", "First win", "Won by now", "Shared if won now"]]
  for call in odds.earliest_call()..=odds.latest_call() {
    rows.push([
      "{call}",
      clock(call * pace),
      style.show(odds.first_on(call)),
      style.show(odds.won_by(call)),
      odds.is_shared_on(call).map(shared => style.show(shared)) else "-",
      bar(odds, call),
    ])
  }

  unicode.format_table(rows, [:right, :right, :right, :right, :right, :left])
}

// The likeliest call has the longest bar.
fn bar(odds: Odds, call: Size) -> Text {
  var most = odds.first[call]
  for ways in odds.first {
    if ways.compare(most) > 0 { most = ways }
  }

  "█".repeat(rounded_ratio(odds.first[call], most, longest_bar))
}

fn program_text(
  program: Program,
  menu: [Game],
  timing: Timing,
  required: Required,
  style: Style,
) -> Text {
  var rows: List<List<Text>> = [["Game", "Prizes", "Over by ({required_text(required)} sure)"]]
  for at, game in program.games {
    rows.push(["{at + 1}", game.name, over_by_text(program.over_by[at], timing)])
    if program.interval is some(interval) and interval.first_half == at + 1 {
      rows.push(["", "Interval", over_by_text(interval.over_by, timing)])
    }
  }

  var text = "Program: {program.games.size.with_noun("game", "games")} in {clock(timing.available)}"
  if timing.start is some(start) { text.add(" from {time_of_day(start)}") }
  text.add("\nChance of finishing on time: {style.show(program.on_time)}\n\n")
  text.add(unicode.format_table(rows, [:right, :left, :right]))
  left_out =
    without_repeats(menu).filter(game => not program.games.any(played => played.name == game.name))
  if not left_out.is_empty() {
    text.add("\nNo time for: {left_out.map(game => game.name).join("; ")}\n")
  }

  text
}

// Shows how far the finale, or else each game, falls short, so that the host can see what to
// change.
fn no_program_text(menu: [Game], timing: Timing, required: Required, style: Style) -> Text {
  finale = finale_of(menu)
  (too_long, reason) = if finale.is_empty() {
    (without_repeats(menu), "no game is")
  } else {
    (finale, "the finale isn't")
  }

  nothing_yet = Schedule(timing)
  var rows: List<List<Text>> = [["Prizes", "Chance of finishing on time"]]
  for game in too_long {
    rows.push([game.name, style.show_short_of(nothing_yet.chance_with([game]), required)])
  }

  // This is rounded down, since a game might fit in the next whole second.
  available = clock(timing.available - timing.available % 1000)
  "No program: {reason} {required_text(required)} sure to finish in {available}\n\n"
    + unicode.format_table(rows, [:left, :right])
}

// Keeps each game where it was first listed. A game's name is its prizes' names in order, and those
// have no commas, so it tells games apart.
fn without_repeats(menu: [Game]) -> List<Game> {
  var seen = Set<Text>()
  menu.filter(game => seen.add(game.name))
}

fn over_by_text(elapsed: Int, timing: Timing) -> Text {
  if timing.start is some(start) { time_of_day(start + elapsed) } else { clock(elapsed) }
}

// Rounds up to a whole minute, so that "over by" stays true, and starts again at midnight.
fn time_of_day(since_midnight: Int) -> Text {
  minutes = since_midnight.ceil_div(60_000)
  "{(minutes / 60 % 24).zero_pad(2)}:{(minutes % 60).zero_pad(2)}"
}

// Rounds up to a whole second, so that "over by" stays true.
fn clock(milliseconds: Int) -> Text {
  seconds = milliseconds.ceil_div(1000)
  "{seconds / 3600}:{(seconds / 60 % 60).zero_pad(2)}:{(seconds % 60).zero_pad(2)}"
}

expect clock(0) == "0:00:00" and clock(59_001) == "0:01:00" and clock(36_610_000) == "10:10:10"
expect time_of_day(0) == "00:00" and time_of_day(1) == "00:01" and time_of_day(60_000) == "00:01"
expect time_of_day(86_340_000) == "23:59" and time_of_day(86_340_001) == "00:00"
