// Arranges the evening's games.
import ./chance { Chance, Percent }
import ./schedule { Game, Schedule, Timing }

// Any number of games would meet a chance of zero.
pub type Required = Percent where it > 0

// `over_by[n]` is the time by which `games[n]` has ended, with the required chance.
pub data Program { games: List<Game>, over_by: List<Int>, on_time: Chance }

// Goes round the host's games in order, and adds each one that still fits, until none does.
pub fn arrange(menu: [Game], timing: Timing, required: Required) -> Program? {
  var plan = Schedule(timing), over_by = List<Int>(), on_time: Chance? = none
  loop {
    planned = plan.games.size
    for game in menu {
      chance = plan.chance_with(game)
      if not chance.is_at_least(required) { continue }
      plan.add(game)
      over_by.push(plan.over_by(required) else panic("the games fit in the time available"))
      on_time = chance
    }

    if plan.games.size == planned { break }
  }

  Program { games: plan.games, over_by, on_time: try on_time }
}
