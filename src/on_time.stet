// What it means to finish on time. These definitions are for claims, and never run.
import ./schedule { Game, Timing }

// How many equally likely ways there are for the games to go.
pub spec fn evenings(games: [Game]) -> Int {
  last = games.last() else return 1
  evenings(games[..games.size - 1]) * last.length.outcomes.value()
}

// How many of those are over within `time`.
pub spec fn evenings_within(games: [Game], timing: Timing, time: Int) -> Int {
  decreases (games.size, 0)

  if time < 0 { return 0 }
  last = games.last() else return 1
  ending_with(games[..games.size - 1], last, last.length.first.size, timing, time)
}

// Counts only the evenings whose last game takes fewer than `limit` calls. The earlier games have
// to fit in the time that it leaves.
pub spec fn ending_with(earlier: [Game], last: Game, limit: Int, timing: Timing, time: Int) -> Int {
  decreases (earlier.size, max(limit, 0) + 1)

  if not 0 < limit <= last.length.first.size { return 0 }
  calls = limit - 1
  left = time_left(earlier, last, calls, timing, time)
  last.length.first[calls].value() * evenings_within(earlier, timing, left)
    + ending_with(earlier, last, calls, timing, time)
}

pub spec fn time_left(earlier: [Game], last: Game, calls: Int, timing: Timing, time: Int) -> Int {
  gap = if earlier.is_empty() { 0 } else { timing.gap }
  time - calls * timing.pace - last.prizes * timing.check - gap
}

// `required` is in hundredths of a percent.
pub spec fn is_likely_within(games: [Game], timing: Timing, time: Int, required: Int) -> Bool {
  evenings_within(games, timing, time) * 10_000 >= evenings(games) * required
}

pub spec fn is_likely_on_time(games: [Game], timing: Timing, required: Int) -> Bool {
  is_likely_within(games, timing, timing.available, required)
}

// `time` is the first moment at which the games are over with the required chance.
pub spec fn is_over_by(games: [Game], timing: Timing, time: Int, required: Int) -> Bool {
  0 <= time <= timing.available
    and is_likely_within(games, timing, time, required)
    and every earlier in 0..time { not is_likely_within(games, timing, earlier, required) }
}

// One evening, told as the number of calls that each game took.
pub spec fn could_happen(games: [Game], calls: [Size]) -> Bool {
  calls.size == games.size and every at in 0..games.size {
    calls[at] < games[at].length.first.size and games[at].length.first[calls[at]].value() > 0
  }
}

pub spec fn time_taken(games: [Game], calls: [Size], timing: Timing) -> Int {
  calls.sum() * timing.pace + pauses(games, timing)
}

// The time that's spent on anything but calls.
pub spec fn pauses(games: [Game], timing: Timing) -> Int {
  games.sum(game => game.prizes) * timing.check + max(games.size - 1, 0) * timing.gap
}

// A host who asks for 100% can't run late, however the balls fall.
pub proof fn certain_is_never_late(games: [Game], calls: [Size], timing: Timing) {
  require is_likely_on_time(games, timing, 10_000), could_happen(games, calls)
  claim time_taken(games, calls, timing) <= timing.available

  late_evening_is_counted(games, calls, timing, timing.available)
}

proof fn late_evening_is_counted(games: [Game], calls: [Size], timing: Timing, time: Int) {
  require could_happen(games, calls)
  claim if time_taken(games, calls, timing) > time {
    evenings_within(games, timing, time) < evenings(games)
  }

  decreases games.size

  if games.last() is some(last) {
    spec at = games.size - 1
    spec left = time_left(games[..at], last, calls[at], timing, time)

    late_evening_is_counted(games[..at], calls[..at], timing, left)
    at_most_their_share(games[..at], last, last.length.first.size, timing, time, calls[at])
  }
}

proof fn at_most_all(games: [Game], timing: Timing, time: Int) {
  claim 0 < evenings(games) and evenings_within(games, timing, time) <= evenings(games)
  decreases (games.size, 0)

  if games.last() is some(last) {
    at_most_all(games[..games.size - 1], timing, time)
    at_most_their_share(games[..games.size - 1], last, last.length.first.size, timing, time, 0)
  }
}

// The count falls short of its share if a possible length, `calls`, leaves too little time.
proof fn at_most_their_share(
  earlier: [Game],
  last: Game,
  limit: Int,
  timing: Timing,
  time: Int,
  calls: Size,
) {
  require 0 <= limit <= last.length.first.size

  spec share = evenings(earlier) * last.length.first[..limit].sum(ways => ways.value())
  spec left = time_left(earlier, last, calls, timing, time)
  claim ending_with(earlier, last, limit, timing, time) <= share
  claim if calls < limit
      and last.length.first[calls].value() > 0
      and evenings_within(earlier, timing, left) < evenings(earlier) {
    ending_with(earlier, last, limit, timing, time) < share
  }

  decreases (earlier.size, limit + 1)

  if limit > 0 {
    at_most_all(earlier, timing, time_left(earlier, last, limit - 1, timing, time))
    at_most_their_share(earlier, last, limit - 1, timing, time, calls)
  }
}
