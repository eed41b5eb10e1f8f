// Arranges the evening's games.
import ./chance { Chance, Percent }
import ./halves { is_most_even }
import ./on_time { are_too_long, evenings, evenings_within, is_likely_on_time, is_over_by }
import ./schedule { Game, Schedule, Timing }

// Any number of games would meet a chance of zero.
pub type Required = Percent where it > 0

// It comes after this many games.
pub data Interval { after: Size, over_by: Int }

// `over_by[n]` is the time by which `games[n]` has ended, with the required chance.
pub data Program { games: List<Game>, over_by: List<Int>, interval: Interval?, on_time: Chance }

spec fn first_half_of(offer: Program) -> Int { offer.interval?.after else 0 }

spec fn are_over_by(
  games: [Game],
  timing: Timing,
  first_half: Int,
  times: [Int],
  required: Int,
) -> Bool {
  times.size == games.size and every at in 0..games.size {
    is_over_by(games[..at + 1], timing, first_half, times[at], required)
  }
}

spec fn are_from(menu: [Game], games: [Game]) -> Bool {
  every game in games {
    menu.has(game) and (game.kind == :repeated or games.count_of(game) <= menu.count_of(game))
  }
}

// The finale, as a list that's empty if the host has none.
pub fn finale_of(menu: [Game]) -> List<Game> { menu.filter(game => game.kind == :finale) }

// Goes round the host's games in order, and adds each one that still fits ahead of the finale,
// until none does.
pub fn arrange(menu: [Game], timing: Timing, required: Required) -> Program? {
  spec ending = menu.filter(game => game.kind == :finale)

  // A program meets the required chance, and the chance that comes with it is the true one.
  claim if result is some(offer) {
    is_likely_on_time(offer.games, timing, first_half_of(offer), required)
      and offer.on_time.part.value()
        == evenings_within(offer.games, timing, first_half_of(offer), timing.available)
      and offer.on_time.whole.value() == evenings(offer.games)
  }

  // It's made of the host's games, and neither a `once` line nor the finale is played twice.
  claim if result is some(offer) { offer.games.size > 0 and are_from(menu, offer.games) }

  // It ends with the finale.
  claim if result is some(offer) {
    offer.games.size >= ending.size and offer.games[offer.games.size - ending.size..] == ending
  }

  // It has no room before that for a `game`, or for a `once` line that hasn't been played.
  claim if result is some(offer) {
    every game in menu {
      if game.kind == :repeated or offer.games.count_of(game) < menu.count_of(game) {
        are_too_long(
          offer.games[..offer.games.size - ending.size] + [game] + ending,
          timing,
          required,
        )
      }
    }
  }

  // Each game is over by its time with the required chance, and no earlier time would do.
  claim if result is some(offer) {
    are_over_by(offer.games, timing, first_half_of(offer), offer.over_by, required)
      and every time in offer.over_by { time <= timing.available }
  }

  // It has the host's interval unless there's only one game, and that's between the most even
  // halves.
  claim if result is some(offer) {
    if timing.interval is some(length) and offer.games.size >= 2 {
      offer.interval is some(interval)
        and is_most_even(offer.games, timing, interval.after)
        and interval.over_by == offer.over_by[interval.after - 1] + length
    } else {
      offer.interval is none
    }
  }

  // There's no program only if the finale doesn't fit alone or, with no finale, no game does.
  claim if result is none {
    if ending.is_empty() {
      every game in menu { are_too_long([game], timing, required) }
    } else {
      are_too_long(ending, timing, required)
    }
  }

  finale = finale_of(menu)
  var plan = Schedule(timing), over_by = List<Int>()
  if not plan.chance_with(finale).is_at_least(required) { return none }
  loop {
    invariant are_over_by(plan.games, timing, 0, over_by, required)

    planned = plan.games.size
    for game in menu {
      if not has_turn(game, menu, plan.games) { continue }
      if not plan.chance_with([game] + copy finale).is_at_least(required) { continue }
      plan.add(game)
      over_by.push(plan.over_by(required))
    }

    if plan.games.size == planned { break }
  }

  on_time = plan.chance_with(finale)
  for game in finale {
    plan.add(game)
    over_by.push(plan.over_by(required))
  }

  if plan.games.is_empty() { return none }
  interval = place_interval(plan, edit over_by)
  Program { games: plan.games, over_by, interval, on_time }
}

// Also moves the times of the games that follow it.
fn place_interval(plan: Schedule, edit over_by: List<Int>) -> Interval? {
  length = try plan.timing.interval
  if plan.games.size < 2 { return none }
  after = halves.first_half(plan)
  for at in after..over_by.size { over_by[at] += plan.timing.interval_delay() }
  Interval { after, over_by: over_by[after - 1] + length }
}

fn has_turn(game: Game, menu: [Game], played: [Game]) -> Bool {
  match game.kind {
    :repeated => true
    // Several lines may have the same game, and it's played once for each.
    :once => played.count(other => other == game) < menu.count(other => other == game)
    :finale => false
  }
}
