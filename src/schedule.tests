import ./samples

fn chance_of(games: [Game], timing: Timing) -> Text {
  var schedule = Schedule(timing)
  for game in games[..games.size - 1] { schedule.add(game) }
  schedule.chance_with(games[games.size - 1..]).fraction()
}

test "a game that ends on the very last moment is on time" {
  game = samples.game_needing(1)
  expect chance_of([game], Timing { pace: 10_000, available: 20_000 }) == "1/2"
  expect chance_of([game], Timing { pace: 10_000, available: 19_999 }) == "1/4"
  expect chance_of([game], Timing { pace: 10_000, available: 0 }) == "0"
  expect chance_of([game], Timing { pace: 10_000, available: longest_time }) == "1"
}

test "two games add up like two four-sided dice" {
  games = List.filled(2, samples.game_needing(1))
  expect List.filled_by(9, calls => chance_of(games, Timing {
    pace: 1000,
    available: calls * 1000,
  })) == ["0", "0", "1/16", "3/16", "3/8", "5/8", "13/16", "15/16", "1"]
}

test "each prize is checked, and there's no gap after the last game" {
  // That's 8 calls, 4 checks and 1 gap.
  games = [Game { ..samples.game_needing(4), prizes: 3 }, samples.game_needing(4)]
  timing = Timing { pace: 1000, check: 10_000, gap: 100_000, available: 148_000 }
  expect chance_of(games, timing) == "1"
  expect chance_of(games, Timing { ..timing, available: each(147_999, 139_999) }) == "0"
}

test "the chance is the same however many of the games have been added" {
  games = [
    samples.game_needing(1),
    Game { ..samples.game_needing(2), prizes: 2 },
    samples.game_needing(3),
  ]
  timing = Timing { pace: 1000, check: 300, gap: 700, available: 1000 * each(0..16) }
  var schedule = Schedule(timing)
  for added, game in games {
    expect schedule.chance_with(games[added..]).fraction() == chance_of(games, timing)
    schedule.add(game)
  }

  expect schedule.chance_with([]).fraction() == chance_of(games, timing)
}
