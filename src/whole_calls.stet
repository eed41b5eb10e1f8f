// Everything but the calls takes a fixed time, so an evening can be counted in whole calls. This
// module is for proofs, and never runs.
import ./on_time {
  are_too_long, ending_with, evenings, evenings_within, fit, is_allowed, is_likely_on_time,
  is_likely_within, is_over_by, pauses, time_left,
}
import ./schedule { Game, Timing }

// How many of the ways for the games to go need at most this many calls in all.
pub spec fn within_calls(games: [Game], calls: Int) -> Int {
  decreases (games.size, 0)

  if calls < 0 { return 0 }
  last = games.last() else return 1
  convolved(games[..games.size - 1], last, last.length.first.size, calls)
}

// Counts only those whose last game takes fewer than `limit` calls.
pub spec fn convolved(earlier: [Game], last: Game, limit: Int, calls: Int) -> Int {
  decreases (earlier.size, max(limit, 0) + 1)

  if not 0 < limit <= last.length.first.size { return 0 }
  length = limit - 1
  last.length.first[length].value() * within_calls(earlier, calls - length)
    + convolved(earlier, last, length, calls)
}

// How many whole calls the games have time for, or -1 if their pauses alone take too long.
pub spec fn calls_within(games: [Game], timing: Timing, first_half: Int?, time: Int) -> Int {
  for_calls = time - pauses(games, timing, first_half)
  if for_calls < 0 { -1 } else { for_calls / timing.pace }
}

// Counting in whole calls gives the same answer as counting in milliseconds.
pub proof fn same_count(games: [Game], timing: Timing, first_half: Int?, time: Int) {
  claim evenings_within(games, timing, first_half, time)
    == within_calls(games, calls_within(games, timing, first_half, time))
  decreases (games.size, 0)

  if games.last() is some(last) {
    same_count_ending_with(
      games[..games.size - 1],
      last,
      last.length.first.size,
      timing,
      first_half,
      time,
    )
  }
}

proof fn same_count_ending_with(
  earlier: [Game],
  last: Game,
  limit: Int,
  timing: Timing,
  first_half: Int?,
  time: Int,
) {
  require 0 <= limit <= last.length.first.size
  claim ending_with(earlier, last, limit, timing, first_half, time)
    == convolved(earlier, last, limit, calls_within(earlier + [last], timing, first_half, time))

  decreases (earlier.size, limit + 1)

  if limit > 0 {
    spec left = time_left(earlier, last, limit - 1, timing, first_half, time)
    spec for_calls = time - pauses(earlier + [last], timing, first_half)
    spec calls = calls_within(earlier + [last], timing, first_half, time) - (limit - 1)
    prove left - pauses(earlier, timing, first_half) == for_calls - (limit - 1) * timing.pace
    prove calls_within(earlier, timing, first_half, left) == max(calls, -1)
    same_count(earlier, timing, first_half, left)
    same_count_ending_with(earlier, last, limit - 1, timing, first_half, time)
  }
}

// The interval replaces one gap, and the gaps are all alike, so its place never decides whether the
// games fit. That's why they can be chosen before it's placed.
pub proof fn any_place_will_do(games: [Game], timing: Timing, required: Int) {
  claim fit(games, timing, required) == not are_too_long(games, timing, required)

  spec earliest: Int? = if timing.interval is not none and games.size >= 2 { some(1) } else { none }
  prove is_allowed(games, timing, earliest)  // So the two can't both hold for want of a place.
  prove every first_half: Int? {
    if is_allowed(games, timing, first_half) {
      is_likely_on_time(games, timing, first_half, required)
        == is_likely_on_time(games, timing, earliest, required)
    }
  } by {
    same_count(games, timing, first_half, timing.available)
    same_count(games, timing, earliest, timing.available)
  }
}

// The interval moves the time by which the games are over, by just what it adds to their pauses.
pub proof fn interval_moves_time(
  games: [Game],
  timing: Timing,
  first_half: Int?,
  time: Int,
  required: Int,
) {
  require required > 0, is_over_by(games, timing, none, time, required)

  spec delay = pauses(games, timing, first_half) - pauses(games, timing, none)
  claim is_over_by(games, timing, first_half, time + delay, required)

  same_count(games, timing, none, time)
  prove every earlier in 0..time + delay {
    not is_likely_within(games, timing, first_half, earlier, required)
  } by {
    same_count(games, timing, none, earlier - delay)
    same_count(games, timing, first_half, earlier)
  }
}

// If an evening is likely to be on time, so are the first games of it.
pub proof fn fewer_games_fit(
  games: [Game],
  count: Int,
  timing: Timing,
  first_half: Int?,
  required: Int,
) {
  require 0 <= count <= games.size, is_likely_on_time(games, timing, first_half, required)
  claim is_likely_on_time(games[..count], timing, first_half, required)
  decreases games.size

  if count < games.size {
    spec earlier = games[..games.size - 1]
    spec last = games[games.size - 1]
    spec calls = calls_within(games, timing, first_half, timing.available)
    spec more = calls_within(earlier, timing, first_half, timing.available)
    prove pauses(earlier, timing, first_half) <= pauses(games, timing, first_half)
    same_count(games, timing, first_half, timing.available)
    same_count(earlier, timing, first_half, timing.available)
    at_most_without_last(earlier, last, last.length.first.size, calls, more)
    fewer_games_fit(earlier, count, timing, first_half, required)
  }
}

proof fn at_most_without_last(earlier: [Game], last: Game, limit: Int, calls: Int, more: Int) {
  require 0 <= limit <= last.length.first.size, calls <= more
  claim 0
    <= convolved(earlier, last, limit, calls)
    <= within_calls(earlier, more) * last.length.first[..limit].sum(ways => ways.value())
  decreases limit

  if limit > 0 {
    more_calls_help(earlier, calls - (limit - 1), more)
    at_most_without_last(earlier, last, limit - 1, calls, more)
  }
}

proof fn more_calls_help(games: [Game], calls: Int, more: Int) {
  require calls <= more
  claim 0 <= within_calls(games, calls) <= within_calls(games, more)
  decreases (games.size, 0)

  if games.last() is some(last) {
    more_calls_help_last(games[..games.size - 1], last, last.length.first.size, calls, more)
  }
}

proof fn more_calls_help_last(earlier: [Game], last: Game, limit: Int, calls: Int, more: Int) {
  require 0 <= limit <= last.length.first.size, calls <= more
  claim 0 <= convolved(earlier, last, limit, calls) <= convolved(earlier, last, limit, more)
  decreases (earlier.size, limit + 1)

  if limit > 0 { more_calls_help_last(earlier, last, limit - 1, calls, more) }
}
