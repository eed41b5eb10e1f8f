// Chooses where the interval goes.
import big { Integer, Nat }
import ./chance { divide_exactly }
import ./odds { calls_in_all }
import ./on_time { evenings, pauses }
import ./schedule { Game, Schedule, Timing }

// The average length of a half, times `scale`. It's exact if each game's outcomes divide `scale`.
spec fn average_length(half: [Game], timing: Timing, scale: Int) -> Int {
  half.sum(game => calls_in_all(game.length) * (scale / game.length.outcomes.value())) * timing.pace
    + pauses(half, timing, none) * scale
}

spec fn unevenness(games: [Game], timing: Timing, first_half: Int) -> Int {
  require 0 < first_half < games.size

  first = average_length(games[..first_half], timing, evenings(games))
  second = average_length(games[first_half..], timing, evenings(games))
  max(first - second, second - first)
}

// `first_half` makes the halves more nearly equal than `other` does, or ties and is no earlier.
spec fn is_better(games: [Game], timing: Timing, first_half: Int, other: Int) -> Bool {
  require 0 < first_half < games.size, 0 < other < games.size

  unevenness(games, timing, first_half) < unevenness(games, timing, other)
    or (unevenness(games, timing, first_half) == unevenness(games, timing, other)
      and first_half >= other)
}

pub spec fn is_most_even(games: [Game], timing: Timing, first_half: Int) -> Bool {
  0 < first_half < games.size
    and every other in 1..games.size { is_better(games, timing, first_half, other) }
}

// Returns the number of games that come before the interval.
pub fn choose_first_half(schedule: Schedule) -> Size {
  require schedule.games.size >= 2
  claim is_most_even(schedule.games, schedule.timing, result)

  // The averages that were compared are exact.
  claim every game in schedule.games {
    evenings(schedule.games) % game.length.outcomes.value() == 0
  }

  // This counts one gap too many in each half, which doesn't change the difference between them.
  lengths = schedule.games.map(game => average_with_gap(game, schedule.timing, schedule.outcomes))
  var difference = Integer.from_int(0)
  for length in lengths { difference = difference.sub(length) }
  spec values = lengths.map(length => length.value())
  prove difference.value() == -values.sum()

  spec games = schedule.games
  spec timing = schedule.timing
  var best = 0, least = difference.abs()
  for first_half in 1..lengths.size {
    invariant difference.value() == 2 * values[..first_half - 1].sum() - values.sum()
    invariant first_half == 1
      or (0 < best < first_half and least.value() == unevenness(games, timing, best))
    invariant every other in 1..first_half { is_better(games, timing, best, other) }

    // This game moves from the second half to the first.
    difference = difference.add(lengths[first_half - 1].mul_int(2))
    prove values[..first_half].sum() + values[first_half..].sum() == values.sum()
    proof adds_up(games[..first_half], values[..first_half], timing, evenings(games))
    proof adds_up(games[first_half..], values[first_half..], timing, evenings(games))
    prove difference.abs().value() == unevenness(games, timing, first_half)
    if first_half == 1 or difference.abs().compare(least) <= 0 {
      best = first_half
      least = difference.abs()
    }
  }

  best
}

// It's multiplied by `scale`, which makes it a whole number.
fn average_with_gap(game: Game, timing: Timing, scale: Nat) -> Integer {
  claim result.value() == average_length([game], timing, scale.value()) + timing.gap * scale.value()

  calls = game.length.total_calls().mul(divide_exactly(scale, game.length.outcomes))
  paused = game.prizes * timing.check + timing.gap
  calls.to_integer().mul_int(timing.pace).add(scale.to_integer().mul_int(paused))
}

proof fn adds_up(half: [Game], lengths: [Int], timing: Timing, scale: Int) {
  require half.size > 0, lengths.size == half.size
  require every at, game in half {
    lengths[at] == average_length([game], timing, scale) + timing.gap * scale
  }

  claim lengths.sum() == average_length(half, timing, scale) + timing.gap * scale
  decreases half.size

  spec last = half.size - 1
  if last > 0 {
    adds_up(half[..last], lengths[..last], timing, scale)
    prove half == half[..last] + [half[last]]
    prove pauses(half, timing, none)
      == pauses(half[..last], timing, none) + pauses([half[last]], timing, none) + timing.gap
  } else {
    prove half == [half[0]]
  }
}
