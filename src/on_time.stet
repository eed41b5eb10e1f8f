// What it means to finish on time. These definitions are for claims, and never run.
//
// `first_half` is the number of games that come before the host's interval, or none to leave the
// interval out. It makes no difference to games that all come before it.
import ./schedule { Game, Timing }

// How many equally likely ways there are for the games to go.
pub spec fn evenings(games: [Game]) -> Int {
  claim result > 0

  last = games.last() else return 1
  evenings(games[..games.size - 1]) * last.length.outcomes.value()
}

// How many of those are over within `time`.
pub spec fn evenings_within(games: [Game], timing: Timing, first_half: Int?, time: Int) -> Int {
  decreases (games.size, 0)

  if time < 0 { return 0 }
  last = games.last() else return 1
  ending_with(games[..games.size - 1], last, last.length.first.size, timing, first_half, time)
}

// Counts only the evenings whose last game takes fewer than `limit` calls. The earlier games have
// to fit in the time that it leaves.
pub spec fn ending_with(
  earlier: [Game],
  last: Game,
  limit: Int,
  timing: Timing,
  first_half: Int?,
  time: Int,
) -> Int {
  decreases (earlier.size, max(limit, 0) + 1)

  if not 0 < limit <= last.length.first.size { return 0 }
  calls = limit - 1
  left = time_left(earlier, last, calls, timing, first_half, time)
  last.length.first[calls].value() * evenings_within(earlier, timing, first_half, left)
    + ending_with(earlier, last, calls, timing, first_half, time)
}

pub spec fn time_left(
  earlier: [Game],
  last: Game,
  calls: Int,
  timing: Timing,
  first_half: Int?,
  time: Int,
) -> Int {
  time
    - calls * timing.pace
    - last.prizes * timing.check
    - pause_after(earlier.size, timing, first_half)
}

// The wait for the next game, once this many have been played.
spec fn pause_after(played: Int, timing: Timing, first_half: Int?) -> Int {
  if played == 0 { return 0 }
  if first_half == some(played) and timing.interval is some(interval) {
    interval
  } else {
    timing.gap
  }
}

// `required` is in hundredths of a percent.
pub spec fn is_likely_within(
  games: [Game],
  timing: Timing,
  first_half: Int?,
  time: Int,
  required: Int,
) -> Bool {
  evenings_within(games, timing, first_half, time) * 10_000 >= evenings(games) * required
}

pub spec fn is_likely_on_time(
  games: [Game],
  timing: Timing,
  first_half: Int?,
  required: Int,
) -> Bool {
  is_likely_within(games, timing, first_half, timing.available, required)
}

// The interval goes between two games. It's left out only if the host has none, or it can't go
// there.
pub spec fn is_allowed(games: [Game], timing: Timing, first_half: Int?) -> Bool {
  if timing.interval is not none and games.size >= 2 {
    first_half is some(played) and 0 < played < games.size
  } else {
    first_half is none
  }
}

// The games meet the required chance, wherever the interval goes. This is just the opposite of
// `are_too_long`, as whole_calls.any_place_will_do proves.
pub spec fn fit(games: [Game], timing: Timing, required: Int) -> Bool {
  every first_half: Int? {
    if is_allowed(games, timing, first_half) {
      is_likely_on_time(games, timing, first_half, required)
    }
  }
}

// The games fall short of the required chance, wherever the interval goes.
pub spec fn are_too_long(games: [Game], timing: Timing, required: Int) -> Bool {
  every first_half: Int? {
    if is_allowed(games, timing, first_half) {
      not is_likely_on_time(games, timing, first_half, required)
    }
  }
}

// `time` is the first moment at which the games are over with the required chance.
pub spec fn is_over_by(
  games: [Game],
  timing: Timing,
  first_half: Int?,
  time: Int,
  required: Int,
) -> Bool {
  time >= 0
    and is_likely_within(games, timing, first_half, time, required)
    and every earlier in 0..time {
      not is_likely_within(games, timing, first_half, earlier, required)
    }
}

// One evening, told as the number of calls that each game took.
pub spec fn could_happen(games: [Game], calls: [Size]) -> Bool {
  calls.size == games.size and every at in 0..games.size {
    calls[at] < games[at].length.first.size and games[at].length.first[calls[at]].value() > 0
  }
}

pub spec fn time_taken(games: [Game], calls: [Size], timing: Timing, first_half: Int?) -> Int {
  calls.sum() * timing.pace + pauses(games, timing, first_half)
}

// The time that's spent on anything but calls.
pub spec fn pauses(games: [Game], timing: Timing, first_half: Int?) -> Int {
  claim result >= 0

  games.sum(game => game.prizes) * timing.check
    + max(games.size - 1, 0) * timing.gap
    + if first_half is some(played) and 0 < played < games.size {
      pause_after(played, timing, first_half) - timing.gap
    } else {
      0
    }
}

// A host who asks for 100% can't run late, however the balls fall.
pub proof fn certain_is_never_late(games: [Game], calls: [Size], timing: Timing, first_half: Int?) {
  require is_likely_on_time(games, timing, first_half, 10_000), could_happen(games, calls)
  claim time_taken(games, calls, timing, first_half) <= timing.available

  late_evening_is_counted(games, calls, timing, first_half, timing.available)
}

proof fn late_evening_is_counted(
  games: [Game],
  calls: [Size],
  timing: Timing,
  first_half: Int?,
  time: Int,
) {
  require could_happen(games, calls)
  claim if time_taken(games, calls, timing, first_half) > time {
    evenings_within(games, timing, first_half, time) < evenings(games)
  }

  decreases games.size

  if games.last() is some(last) {
    spec at = games.size - 1
    spec left = time_left(games[..at], last, calls[at], timing, first_half, time)

    late_evening_is_counted(games[..at], calls[..at], timing, first_half, left)
    at_most_their_share(
      games[..at],
      last,
      last.length.first.size,
      timing,
      first_half,
      time,
      calls[at],
    )
  }
}

proof fn at_most_all(games: [Game], timing: Timing, first_half: Int?, time: Int) {
  claim 0 < evenings(games) and evenings_within(games, timing, first_half, time) <= evenings(games)
  decreases (games.size, 0)

  if games.last() is some(last) {
    at_most_all(games[..games.size - 1], timing, first_half, time)
    at_most_their_share(
      games[..games.size - 1],
      last,
      last.length.first.size,
      timing,
      first_half,
      time,
      0,
    )
  }
}

// The count falls short of its share if a possible length, `calls`, leaves too little time.
proof fn at_most_their_share(
  earlier: [Game],
  last: Game,
  limit: Int,
  timing: Timing,
  first_half: Int?,
  time: Int,
  calls: Size,
) {
  require 0 <= limit <= last.length.first.size

  spec share = evenings(earlier) * last.length.first[..limit].sum(ways => ways.value())
  spec left = time_left(earlier, last, calls, timing, first_half, time)
  claim ending_with(earlier, last, limit, timing, first_half, time) <= share
  claim if calls < limit
      and last.length.first[calls].value() > 0
      and evenings_within(earlier, timing, first_half, left) < evenings(earlier) {
    ending_with(earlier, last, limit, timing, first_half, time) < share
  }

  decreases (earlier.size, limit + 1)

  if limit > 0 {
    at_most_all(
      earlier,
      timing,
      first_half,
      time_left(earlier, last, limit - 1, timing, first_half, time),
    )
    at_most_their_share(earlier, last, limit - 1, timing, first_half, time, calls)
  }
}
