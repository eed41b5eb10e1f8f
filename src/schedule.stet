// The exact chance that a list of games ends on time. The balls go back after each game, so one
// game's length says nothing about another's.
import big { Nat }
import parallel
import ./chance { Chance, Hundredths }
import ./odds { Odds }
import ./on_time {
  are_too_long, evenings, evenings_within, is_allowed, is_likely_on_time, is_likely_within,
  is_over_by, pauses,
}
import ./whole_calls { calls_within, same_count, within_calls }

pub const longest_time = 24 * 60 * 60 * 1000

// A length of time within one day, in milliseconds.
pub type Time = Int where 0 <= it <= longest_time
pub type Pace = Int where 1000 <= it <= longest_time

// `check` is spent on each prize, and `gap` between one game and the next, except that `interval`
// replaces one gap. `start` is counted from midnight, and only changes how times are shown.
pub data Timing {
  pace: Pace,
  check: Time = 0,
  gap: Time = 0,
  interval: Time? = none,
  available: Time,
  start: Time? = none,
}

// How much later the interval makes the games that follow it. It's negative if a gap is longer.
pub fn Timing.interval_delay(self) -> Int { (@interval else @gap) - @gap }

// Whether a game has a turn in every round, drops out once it's played, or is kept for last.
pub type Kind = repeated | once | finale

// A game whose prizes have been counted, so that it can be timed. The calls stop when the last
// prize is won, so `length` is that prize's odds.
pub data Game { name: Text, prizes: Size, length: Odds, kind: Kind = :repeated }

// Of `outcomes` equally likely evenings, `within[n]` need at most n calls for all of the games.
// `pauses` is the time for the checks and the gaps, as if there were no interval.
pub type Schedule {
  pub readonly timing: Timing,
  pub readonly games: List<Game>,
  pauses: Int,
  within: List<Nat>,
  pub readonly outcomes: Nat,
}
  claim @pauses == pauses(@games, @timing, none) and @outcomes.value() == evenings(@games)
  claim @within.size == @timing.available / @timing.pace + 1
  claim every calls, count in @within { count.value() == within_calls(@games, calls) }

pub fn Schedule.new(timing: Timing) -> Schedule {
  one = Nat.from_u64(1)
  within = List.filled(timing.available / timing.pace + 1, one)
  Schedule { timing, games: [], pauses: 0, within, outcomes: one }
}

// The chance of ending on time if the `next` games are played after the others. Each of those
// multiplies the work by the number of balls, so it's meant for just a game and a finale.
pub fn Schedule.chance_with(self, next: [Game]) -> Chance {
  // It's the same wherever the interval goes.
  claim every first_half: Int? {
    if is_allowed(@games + next, @timing, first_half) {
      result.part.value() == evenings_within(@games + next, @timing, first_half, @timing.available)
    }
  }

  claim result.whole.value() == evenings(@games + next)

  delay = if @games.size + next.size >= 2 { @timing.interval_delay() } else { 0 }
  for_calls = @timing.available - @pauses_with(next) - delay
  part = if for_calls < 0 { Nat.zero() } else { @within_with(next, for_calls / @timing.pace) }
  prove every first_half: Int? {
    if is_allowed(@games + next, @timing, first_half) {
      part.value() == evenings_within(@games + next, @timing, first_half, @timing.available)
    }
  } by {
    same_count(@games + next, @timing, first_half, @timing.available)
  }

  Chance { part, whole: @outcomes_with(next) }
}

pub fn Schedule.add(edit self, game: Game) {
  claim @games == old @games + [game] and @timing == old @timing

  next = [game]
  within = parallel.filled_by(@within.size, calls => @within_with(next, calls))
  @pauses = @pauses_with(next)
  @within = within
  @outcomes = @outcomes.mul(game.length.outcomes)
  @games.push(game)
}

fn Schedule.pauses_with(self, next: [Game]) -> Int {
  claim result == pauses(@games + next, @timing, none)

  gaps = if @games.is_empty() { max(next.size - 1, 0) } else { next.size }
  @pauses + gaps * @timing.gap + next.sum(game => game.prizes) * @timing.check
}

fn Schedule.outcomes_with(self, next: [Game]) -> Nat {
  claim result.value() == evenings(@games + next)

  var outcomes = @outcomes
  for at, game in next {
    invariant outcomes.value() == evenings(@games + next[..at])

    outcomes = outcomes.mul(game.length.outcomes)
  }

  outcomes
}

fn Schedule.within_with(self, next: [Game], calls: Size) -> Nat {
  require calls < @within.size
  claim result.value() == within_calls(@games + next, calls)

  last = next.last() else return @within[calls]
  earlier = next[..next.size - 1]
  var total = Nat.zero()
  for length, ways in last.length.first {
    if length > calls { continue }

    // Both branches give the same answer, but the first saves a copy in the hottest loop.
    total = total.add(
      if earlier.is_empty() {
        ways.mul(@within[calls - length])
      } else {
        ways.mul(@within_with(earlier, calls - length))
      }
    )
  }

  total
}

// The earliest time from the start by which the games are over with the required chance, as if
// there were no interval.
pub fn Schedule.over_by(self, required: Hundredths) -> Int? {
  claim if required > 0 and result is some(time) {
    is_over_by(@games, @timing, none, time, required)
  }

  claim if required > 0 and not are_too_long(@games, @timing, required) { result is not none }

  prove every first_half: Int? {
    if required > 0 and is_likely_on_time(@games, @timing, first_half, required) {
      any part in @within { part.value() * 10_000 >= @outcomes.value() * required }
    }
  } by {
    same_count(@games, @timing, first_half, @timing.available)
  }

  calls =
    try @within.find_where(part => Chance { part, whole: copy @outcomes }.is_at_least(required))
  time = calls * @timing.pace + @pauses
  proof same_count(@games, @timing, none, time)
  prove every earlier in 0..time {
    required == 0 or not is_likely_within(@games, @timing, none, earlier, required)
  } by {
    same_count(@games, @timing, none, earlier)
    spec fewer = calls_within(@games, @timing, none, earlier)
    prove fewer < calls
  }

  time
}
