import ./samples

fn first_half_of(games: [Game], timing: Timing) -> Size {
  var schedule = Schedule(timing)
  for game in games { schedule.add(game) }
  choose_first_half(schedule)
}

// On average, games that need 1, 2, 3 and 4 balls take 2 1/2, 3 1/3, 3 3/4 and 4 calls.
fn needing(numbers: [Size]) -> List<Game> { numbers.map(size => samples.game_needing(size)) }

const no_pauses = Timing { pace: 1000, available: 60_000 }

test "the halves are as nearly equal as they can be" {
  expect first_half_of(needing([4, 1]), no_pauses) == 1
  expect first_half_of(needing([4, 1, 1]), no_pauses) == 1
  expect first_half_of(needing([1, 1, 4]), no_pauses) == 2
  expect first_half_of(needing([4, 4, 1, 1, 1]), no_pauses) == 2
}

test "a tie goes to the later place" {
  expect first_half_of(needing([2, each(1, 2, 4), 2]), no_pauses) == 2
}

test "averages that differ by less than a millisecond aren't a tie" {
  // The first game takes 3,333 1/3 ms, and the last takes 2,500 and one more check.
  games = needing([2, 1]) + [Game { ..samples.game_needing(1), prizes: 2 }]
  expect first_half_of(games, Timing { ..no_pauses, check: 833 }) == 1
  expect first_half_of(games, Timing { ..no_pauses, check: 834 }) == 2
}

test "a half's checks count, and so do the gaps inside it" {
  games = [Game { ..samples.game_needing(4), prizes: 4 }] + needing([4, 4, 4])
  timing = Timing { ..no_pauses, check: 10_000 }
  expect first_half_of(games, no_pauses) == 2
  expect first_half_of(games, Timing { ..timing, gap: 15_999 }) == 1
  expect first_half_of(games, Timing { ..timing, gap: 16_000 }) == 2
}
