// The exact chance that a list of games ends on time. The balls go back after each game, so one
// game's length says nothing about another's.
import big { Nat }
import parallel
import ./chance { Chance, Percent }
import ./odds { Odds }
import ./on_time { ending_with, evenings, evenings_within, is_likely_on_time, is_over_by }

pub const longest_time = 24 * 60 * 60 * 1000

// A length of time within one day, in milliseconds.
pub type Time = Int where 0 <= it <= longest_time
pub type Pace = Int where 1000 <= it <= longest_time

// `check` is spent on each prize, and `gap` between one game and the next. `start` is counted from
// midnight, and only changes how times are shown.
pub data Timing { pace: Pace, check: Time = 0, gap: Time = 0, available: Time, start: Time? = none }

// Whether a game has a turn in every round, or drops out once it's played.
pub type Kind = repeated | once

// The calls stop when the last prize is won, so `length` is that prize's odds.
pub data Game { name: Text, prizes: Size, length: Odds, kind: Kind = :repeated }

// Of `outcomes` equally likely evenings, `within[n]` need at most n calls for all of the games.
// `pauses` is the time that's spent on anything but calls.
pub type Schedule {
  pub readonly timing: Timing,
  pub readonly games: List<Game>,
  pauses: Int,
  within: List<Nat>,
  outcomes: Nat,
}
  claim @pauses >= 0 and @within.size == @timing.available / @timing.pace + 1
  claim @outcomes.value() == evenings(@games)
  claim every time in 0..=@timing.available {
    evenings_within(@games, @timing, time) == look_up(@within, @timing.pace, time - @pauses)
  }

// The entry for as many whole calls as fit in the time.
spec fn look_up(within: [Nat], pace: Pace, time: Int) -> Int {
  if time >= 0 and time / pace < within.size { within[time / pace].value() } else { 0 }
}

pub fn Schedule.new(timing: Timing) -> Schedule {
  one = Nat.from_u64(1)
  within = List.filled(timing.available / timing.pace + 1, one)
  Schedule { timing, games: [], pauses: 0, within, outcomes: one }
}

// The chance of ending on time if `game` is played after the others.
pub fn Schedule.chance_with(self, game: Game) -> Chance {
  claim result.part.value() == evenings_within(@games + [game], @timing, @timing.available)
  claim result.whole.value() == evenings(@games + [game])

  proof one_more_game(self, game, game.length.first.size, @timing.available)
  for_calls = @timing.available - @pauses_with(game)
  part = if for_calls < 0 { Nat.zero() } else { @within_with(game, for_calls / @timing.pace) }
  Chance { part, whole: @outcomes.mul(game.length.outcomes) }
}

pub fn Schedule.add(edit self, game: Game) {
  claim @games == old @games + [game] and @timing == old @timing

  within = parallel.filled_by(@within.size, calls => @within_with(game, calls))
  pauses = @pauses_with(game)
  prove every time in 0..=@timing.available {
    evenings_within(@games + [game], @timing, time) == look_up(within, @timing.pace, time - pauses)
  } by {
    one_more_game(self, game, game.length.first.size, time)
  }

  @pauses = pauses
  @within = within
  @outcomes = @outcomes.mul(game.length.outcomes)
  @games.push(game)
}

fn Schedule.pauses_with(self, game: Game) -> Int {
  gap = if @games.is_empty() { 0 } else { @timing.gap }
  @pauses + gap + game.prizes * @timing.check
}

fn Schedule.within_with(self, game: Game, calls: Size) -> Nat {
  require calls < @within.size
  claim result.value() == convolved(game.length.first, @within, calls, game.length.first.size)

  var total = Nat.zero()
  for length, ways in game.length.first {
    if length <= calls { total = total.add(ways.mul(@within[calls - length])) }
  }

  total
}

// The sum in `within_with`, for the lengths below `limit`.
spec fn convolved(first: [Nat], within: [Nat], calls: Int, limit: Int) -> Int {
  decreases limit

  if not 0 < limit <= first.size { return 0 }
  length = limit - 1
  earlier = if 0 <= calls - length < within.size { within[calls - length].value() } else { 0 }
  first[length].value() * earlier + convolved(first, within, calls, length)
}

// Counting in whole calls gives the same answer as counting in milliseconds.
proof fn one_more_game(plan: Schedule, game: Game, limit: Int, time: Int) {
  require 0 <= limit <= game.length.first.size, 0 <= time <= plan.timing.available

  spec gap = if plan.games.is_empty() { 0 } else { plan.timing.gap }
  spec for_calls = time - plan.pauses - gap - game.prizes * plan.timing.check
  spec calls = for_calls / plan.timing.pace
  claim ending_with(plan.games, game, limit, plan.timing, time)
    == if for_calls < 0 { 0 } else { convolved(game.length.first, plan.within, calls, limit) }

  decreases limit

  if limit > 0 {
    one_more_game(plan, game, limit - 1, time)
    spec left = for_calls - (limit - 1) * plan.timing.pace
    prove if left >= 0 { left / plan.timing.pace == calls - (limit - 1) }
  }
}

// The earliest time from the start by which the games are over with the required chance.
pub fn Schedule.over_by(self, required: Percent) -> Int? {
  claim if required > 0 and is_likely_on_time(@games, @timing, required) {
    result is some(time) and is_over_by(@games, @timing, time, required)
  }

  calls =
    try @within.find_where(part => Chance { part, whole: copy @outcomes }.is_at_least(required))
  calls * @timing.pace + @pauses
}
