// What it means to finish on time. These definitions are for claims, and never run.
import ./schedule { Game, Timing }

// How many equally likely ways there are for the games to go.
pub spec fn evenings(games: [Game]) -> Int {
  last = games.last() else return 1
  evenings(games[..games.size - 1]) * last.length.outcomes.value()
}

// How many of those are over within `time`.
pub spec fn evenings_within(games: [Game], timing: Timing, time: Int) -> Int {
  decreases (games.size, 0)

  if time < 0 { return 0 }
  last = games.last() else return 1
  ending_with(games[..games.size - 1], last, last.length.first.size, timing, time)
}

// Counts only the evenings whose last game takes fewer than `limit` calls. The earlier games have
// to fit in the time that it leaves.
pub spec fn ending_with(earlier: [Game], last: Game, limit: Int, timing: Timing, time: Int) -> Int {
  decreases (earlier.size, max(limit, 0) + 1)

  if not 0 < limit <= last.length.first.size { return 0 }
  calls = limit - 1
  gap = if earlier.is_empty() { 0 } else { timing.gap }
  left = time - calls * timing.pace - last.prizes * timing.check - gap
  last.length.first[calls].value() * evenings_within(earlier, timing, left)
    + ending_with(earlier, last, calls, timing, time)
}

// `required` is in hundredths of a percent.
pub spec fn is_likely_on_time(games: [Game], timing: Timing, required: Int) -> Bool {
  evenings_within(games, timing, timing.available) * 10_000 >= evenings(games) * required
}
