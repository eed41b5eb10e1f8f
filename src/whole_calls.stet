// Everything but the calls takes a fixed time, so an evening can be counted in whole calls. This
// module is for proofs, and never runs.
import ./on_time { ending_with, evenings_within, pauses }
import ./schedule { Game, Timing }

// How many of the ways for the games to go need at most this many calls in all.
pub spec fn within_calls(games: [Game], calls: Int) -> Int {
  decreases (games.size, 0)

  if calls < 0 { return 0 }
  last = games.last() else return 1
  convolved(games[..games.size - 1], last, last.length.first.size, calls)
}

// Counts only those whose last game takes fewer than `limit` calls.
pub spec fn convolved(earlier: [Game], last: Game, limit: Int, calls: Int) -> Int {
  decreases (earlier.size, max(limit, 0) + 1)

  if not 0 < limit <= last.length.first.size { return 0 }
  length = limit - 1
  last.length.first[length].value() * within_calls(earlier, calls - length)
    + convolved(earlier, last, length, calls)
}

spec fn calls_within(games: [Game], timing: Timing, first_half: Int, time: Int) -> Int {
  for_calls = time - pauses(games, timing, first_half)
  if for_calls < 0 { -1 } else { for_calls / timing.pace }
}

// Counting in whole calls gives the same answer as counting in milliseconds.
pub proof fn same_count(games: [Game], timing: Timing, first_half: Int, time: Int) {
  claim evenings_within(games, timing, first_half, time)
    == within_calls(games, calls_within(games, timing, first_half, time))
  decreases (games.size, 0)

  if games.last() is some(last) {
    same_count_ending_with(
      games[..games.size - 1],
      last,
      last.length.first.size,
      timing,
      first_half,
      time,
    )
  }
}

proof fn same_count_ending_with(
  earlier: [Game],
  last: Game,
  limit: Int,
  timing: Timing,
  first_half: Int,
  time: Int,
) {
  require 0 <= limit <= last.length.first.size
  claim ending_with(earlier, last, limit, timing, first_half, time)
    == convolved(earlier, last, limit, calls_within(earlier + [last], timing, first_half, time))

  decreases (earlier.size, limit + 1)

  if limit > 0 {
    same_count(
      earlier,
      timing,
      first_half,
      on_time.time_left(earlier, last, limit - 1, timing, first_half, time),
    )
    same_count_ending_with(earlier, last, limit - 1, timing, first_half, time)
  }
}
