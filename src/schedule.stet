// The exact chance that a list of games ends on time. The balls go back after each game, so one
// game's length says nothing about another's.
import big { Nat }
import parallel
import ./chance { Chance, Percent }
import ./odds { Odds }

pub const longest_time = 24 * 60 * 60 * 1000

// A length of time within one day, in milliseconds.
pub type Time = Int where 0 <= it <= longest_time
pub type Pace = Int where 1000 <= it <= longest_time

// `check` is spent on each prize, and `gap` between one game and the next.
pub data Timing { pace: Pace, check: Time = 0, gap: Time = 0, available: Time }

// The calls stop when the last prize is won, so `length` is that prize's odds.
pub data Game { name: Text, prizes: Size, length: Odds }

// Of `outcomes` equally likely evenings, `within[n]` need at most n calls for all of the games.
// `pauses` is the time that's spent on anything but calls.
pub type Schedule {
  pub readonly timing: Timing,
  pub readonly games: List<Game>,
  pauses: Int,
  within: List<Nat>,
  outcomes: Nat,
}

pub fn Schedule.new(timing: Timing) -> Schedule {
  one = Nat.from_u64(1)
  within = List.filled(timing.available / timing.pace + 1, one)
  Schedule { timing, games: [], pauses: 0, within, outcomes: one }
}

// The chance of ending on time if `game` is played after the others.
pub fn Schedule.chance_with(self, game: Game) -> Chance {
  for_calls = @timing.available - @pauses_with(game)
  part = if for_calls < 0 { Nat.zero() } else { @within_with(game, for_calls / @timing.pace) }
  Chance { part, whole: @outcomes.mul(game.length.outcomes) }
}

pub fn Schedule.add(edit self, game: Game) {
  within = parallel.filled_by(@within.size, calls => @within_with(game, calls))
  @pauses = @pauses_with(game)
  @within = within
  @outcomes = @outcomes.mul(game.length.outcomes)
  @games.push(game)
}

fn Schedule.pauses_with(self, game: Game) -> Int {
  gap = if @games.is_empty() { 0 } else { @timing.gap }
  @pauses + gap + game.prizes * @timing.check
}

fn Schedule.within_with(self, game: Game, calls: Size) -> Nat {
  var evenings = Nat.zero()
  for length, ways in game.length.first {
    if length <= calls { evenings = evenings.add(ways.mul(@within[calls - length])) }
  }

  evenings
}

// The earliest time from the start by which the games are over with the required chance.
pub fn Schedule.over_by(self, required: Percent) -> Int? {
  calls =
    try @within.find_where(part => Chance { part, whole: copy @outcomes }.is_at_least(required))
  calls * @timing.pace + @pauses
}
