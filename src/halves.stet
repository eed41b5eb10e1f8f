// Chooses where the interval goes.
import big { Integer, Nat }
import ./chance { divide_exactly }
import ./on_time { evenings, pauses }
import ./odds { calls_in_all }
import ./schedule { Game, Schedule, Timing }

// The average length of a half, times `scale`. It's exact if each game's outcomes divide `scale`.
spec fn average_length(half: [Game], timing: Timing, scale: Int) -> Int {
  half.sum(game => calls_in_all(game.length) * (scale / game.length.outcomes.value())) * timing.pace
    + pauses(half, timing, 0) * scale
}

spec fn unevenness(games: [Game], timing: Timing, first_half: Int) -> Int {
  require 0 < first_half < games.size

  first = average_length(games[..first_half], timing, evenings(games))
  second = average_length(games[first_half..], timing, evenings(games))
  max(first - second, second - first)
}

// No other place makes the halves more nearly equal, and no later place does as well.
pub spec fn is_most_even(games: [Game], timing: Timing, first_half: Int) -> Bool {
  0 < first_half < games.size and every other in 1..games.size {
    unevenness(games, timing, first_half) < unevenness(games, timing, other)
      or (unevenness(games, timing, first_half) == unevenness(games, timing, other)
        and other <= first_half)
  }
}

// Returns the number of games that come before the interval.
pub fn first_half(plan: Schedule) -> Size {
  require plan.games.size >= 2
  claim is_most_even(plan.games, plan.timing, result)

  // This counts one gap too many in each half, which doesn't change the difference between them.
  lengths = plan.games.map(game => average_with_gap(game, plan.timing, plan.outcomes))
  var difference = Integer.from_int(0)
  for length in lengths { difference = difference.sub(length) }

  var best = 0, least = difference.abs()
  for place in 1..lengths.size {
    // This game moves from the second half to the first.
    difference = difference.add(lengths[place - 1].mul_int(2))
    if place == 1 or difference.abs().compare(least) <= 0 {
      best = place
      least = difference.abs()
    }
  }

  best
}

// It's multiplied by `scale`, which makes it a whole number.
fn average_with_gap(game: Game, timing: Timing, scale: Nat) -> Integer {
  calls = game.length.total_calls().mul(divide_exactly(scale, game.length.outcomes))
  paused = game.prizes * timing.check + timing.gap
  calls.to_integer().mul_int(timing.pace).add(scale.to_integer().mul_int(paused))
}
