// Arranges the evening's games.
import ./chance { Chance, Percent }
import ./on_time { evenings, evenings_within, is_likely_on_time, is_over_by }
import ./schedule { Game, Schedule, Timing }

// Any number of games would meet a chance of zero.
pub type Required = Percent where it > 0

// `over_by[n]` is the time by which `games[n]` has ended, with the required chance.
pub data Program { games: List<Game>, over_by: List<Int>, on_time: Chance }

spec fn are_over_by(games: [Game], timing: Timing, times: [Int], required: Int) -> Bool {
  times.size == games.size
    and every at in 0..games.size { is_over_by(games[..at + 1], timing, times[at], required) }
}

// Goes round the host's games in order, and adds each one that still fits, until none does.
pub fn arrange(menu: [Game], timing: Timing, required: Required) -> Program? {
  // A program meets the required chance, and the chance that comes with it is the true one.
  claim if result is some(offer) {
    is_likely_on_time(offer.games, timing, required)
      and offer.on_time.part.value() == evenings_within(offer.games, timing, timing.available)
      and offer.on_time.whole.value() == evenings(offer.games)
  }

  // It's made of the host's games, and has no room for another at its end.
  claim if result is some(offer) {
    offer.games.size > 0 and every game in offer.games { menu.has(game) } and every game in menu {
      not is_likely_on_time(offer.games + [game], timing, required)
    }
  }

  // Each game is over by its time with the required chance, and no earlier time would do.
  claim if result is some(offer) { are_over_by(offer.games, timing, offer.over_by, required) }

  claim if result is none {
    every game in menu { not is_likely_on_time([game], timing, required) }
  }

  var plan = Schedule(timing), over_by = List<Int>(), on_time: Chance? = none
  loop {
    invariant are_over_by(plan.games, timing, over_by, required)

    planned = plan.games.size
    for game in menu {
      chance = plan.chance_with(game)
      if not chance.is_at_least(required) { continue }
      plan.add(game)
      over_by.push(plan.over_by(required) else panic("the games fit in the time available"))
      on_time = chance
    }

    if plan.games.size == planned { break }
  }

  prove if on_time is none {
    every game in menu { plan.games + [game] == [game] }
  }

  Program { games: plan.games, over_by, on_time: try on_time }
}
