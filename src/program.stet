// Arranges the evening's games.
import ./chance { Chance, Hundredths }
import ./halves { is_most_even }
import ./on_time { are_too_long, evenings, evenings_within, fit, is_likely_on_time, is_over_by }
import ./schedule { Game, Schedule, Timing }
import ./whole_calls { any_place_will_do, fewer_games_fit, interval_moves_time }

// Any number of games would meet a chance of zero.
pub type Required = Hundredths where it > 0

// `first_half` is the number of games that come before it.
pub data Interval { first_half: Size, over_by: Int }

// `over_by[n]` is the time by which `games[n]` has ended, with the required chance.
pub data Program { games: List<Game>, over_by: List<Int>, interval: Interval?, on_time: Chance }

spec fn first_half_of(offer: Program) -> Int? { offer.interval?.first_half }

spec fn are_over_by(
  games: [Game],
  timing: Timing,
  first_half: Int?,
  times: [Int],
  required: Int,
) -> Bool {
  times.size == games.size and every at in 0..games.size {
    is_over_by(games[..at + 1], timing, first_half, times[at], required)
  }
}

// Every game is one of the host's, and only a `game` line is played more often than it's listed.
spec fn are_from(menu: [Game], games: [Game]) -> Bool {
  every game in games {
    menu.has(game) and (game.kind == :repeated or games.count_of(game) <= menu.count_of(game))
  }
}

// A `game` line always has another turn, and a `once` line has one until it's played.
spec fn has_turn_left(game: Game, menu: [Game], played: [Game]) -> Bool {
  game.kind == :repeated or (game.kind == :once and played.count_of(game) < menu.count_of(game))
}

// The host's interval is between the most even halves, unless there's only one game.
spec fn is_placed(interval: Interval?, games: [Game], over_by: [Int], timing: Timing) -> Bool {
  if timing.interval is some(length) and games.size >= 2 {
    interval is some(placed)
      and is_most_even(games, timing, placed.first_half)
      and over_by.size == games.size
      and placed.over_by == over_by[placed.first_half - 1] + length
  } else {
    interval is none
  }
}

// The finale, as a list that's empty if the host has none.
pub fn finale_of(menu: [Game]) -> List<Game> { menu.filter(game => game.kind == :finale) }

// Goes round the host's games in order, and adds each one that still fits ahead of the finale,
// until none does.
pub fn arrange(menu: [Game], timing: Timing, required: Required) -> Program? {
  spec ending = menu.filter(game => game.kind == :finale)

  // A program meets the required chance, and the chance that comes with it is the true one.
  claim if result is some(offer) {
    is_likely_on_time(offer.games, timing, first_half_of(offer), required)
      and offer.on_time.part.value()
        == evenings_within(offer.games, timing, first_half_of(offer), timing.available)
      and offer.on_time.whole.value() == evenings(offer.games)
  }

  // It's made of the host's games, and neither a `once` line nor the finale is played twice.
  claim if result is some(offer) { offer.games.size > 0 and are_from(menu, offer.games) }

  // It ends with the finale.
  claim if result is some(offer) {
    offer.games.size >= ending.size and offer.games[offer.games.size - ending.size..] == ending
  }

  // It has no room before that for a `game`, or for a `once` line that hasn't been played.
  claim if result is some(offer) {
    every game in menu {
      if has_turn_left(game, menu, offer.games) {
        are_too_long(
          offer.games[..offer.games.size - ending.size] + [game] + ending,
          timing,
          required,
        )
      }
    }
  }

  // Each game is over by its time with the required chance, and no earlier time would do.
  claim if result is some(offer) {
    are_over_by(offer.games, timing, first_half_of(offer), offer.over_by, required)
      and every time in offer.over_by { time <= timing.available }
  }

  // It has the interval, which is over by the previous game's time plus its own length.
  claim if result is some(offer) {
    is_placed(offer.interval, offer.games, offer.over_by, timing)
  }

  // There's no program only if the finale doesn't fit alone or, with no finale, no game does.
  claim if result is none {
    if ending.is_empty() {
      every game in menu { are_too_long([game], timing, required) }
    } else {
      are_too_long(ending, timing, required)
    }
  }

  // No other game is offered in place of a finale that doesn't fit.
  claim if are_too_long(ending, timing, required) { result is none }

  finale = finale_of(menu)
  proof any_place_will_do(finale, timing, required)
  var draft = Draft { schedule: Schedule(timing), required, over_by: [] }
  if not draft.schedule.chance_with(finale).is_at_least(required) { return none }
  draft.take_turns(menu, finale)

  spec turns = draft.schedule.games
  on_time = draft.schedule.chance_with(finale)
  for at, game in finale {
    invariant draft.schedule.games == turns + finale[..at]
    invariant draft.schedule.timing == timing and draft.required == required

    draft.add(game)
  }

  prove if turns.is_empty() and finale.is_empty() {
    every game in menu { turns + [game] + finale == [game] }
  }

  if draft.schedule.games.is_empty() { return none }
  program = draft.finish(on_time)

  spec games = draft.schedule.games
  spec first_half = first_half_of(program)
  prove games == turns + ending and games[..games.size - ending.size] == turns
  prove is_likely_on_time(games, timing, first_half, required)
  prove every at, time in program.over_by { time <= timing.available } by {
    fewer_games_fit(games, at + 1, timing, first_half, required)
  }

  program
}

// The games so far, with their times as if there were no interval.
type Draft { schedule: Schedule, required: Required, over_by: List<Int> }
  claim are_over_by(@schedule.games, @schedule.timing, none, @over_by, @required)

fn Draft.add(edit self, game: Game) {
  claim @schedule.games == old @schedule.games + [game]
  claim @schedule.timing == old @schedule.timing and @required == old @required

  @schedule.add(game)
  @over_by.push(@schedule.over_by(@required) else panic("the games fit in the time available"))
}

// Adds the games that come before the finale.
fn Draft.take_turns(edit self, menu: [Game], finale: [Game]) {
  proved require @schedule.games.is_empty(), fit(finale, @schedule.timing, @required)
  claim @schedule.timing == old @schedule.timing and @required == old @required
  claim is_sound(menu, @schedule.games, finale, @schedule.timing, @required)
  claim is_full(menu, menu, @schedule.games, finale, @schedule.timing, @required)

  loop {
    invariant is_sound(menu, @schedule.games, finale, @schedule.timing, @required)

    planned = @schedule.games.size
    for at, game in menu {
      invariant is_sound(menu, @schedule.games, finale, @schedule.timing, @required)
      invariant if @schedule.games.size == planned {
        is_full(menu[..at], menu, @schedule.games, finale, @schedule.timing, @required)
      }

      if not has_turn(game, menu, @schedule.games) { continue }
      if @schedule.chance_with([game] + copy finale).is_at_least(@required) { @add(game) }
    }

    if @schedule.games.size == planned { break }
  }
}

// The turns are the host's own, and leave time for the finale and any interval.
spec fn is_sound(
  menu: [Game],
  turns: [Game],
  finale: [Game],
  timing: Timing,
  required: Int,
) -> Bool {
  are_from(menu, turns)
    and every game in turns { game.kind != :finale }
    and fit(turns + finale, timing, required)
}

// None of the `tried` games that still has a turn would fit.
spec fn is_full(
  tried: [Game],
  menu: [Game],
  turns: [Game],
  finale: [Game],
  timing: Timing,
  required: Int,
) -> Bool {
  every game in tried {
    if has_turn_left(game, menu, turns) { are_too_long(turns + [game] + finale, timing, required) }
  }
}

// Places the interval, and moves the later games' times to allow for it.
fn Draft.finish(self, on_time: Chance) -> Program {
  claim result.games == @schedule.games and result.on_time == on_time
  claim are_over_by(
    @schedule.games,
    @schedule.timing,
    first_half_of(result),
    result.over_by,
    @required,
  )
  claim is_placed(result.interval, @schedule.games, result.over_by, @schedule.timing)

  games = @schedule.games
  timing = @schedule.timing
  if timing.interval is some(length) and games.size >= 2 {
    first_half = halves.choose_first_half(@schedule)
    delay = timing.interval_delay()
    over_by =
      List.filled_by(games.size, at => @over_by[at] + if at < first_half { 0 } else { delay })
    prove every at in 0..games.size {
      is_over_by(games[..at + 1], timing, first_half, over_by[at], @required)
    } by {
      interval_moves_time(games[..at + 1], timing, first_half, @over_by[at], @required)
    }

    interval = Interval { first_half, over_by: over_by[first_half - 1] + length }
    return Program { games, over_by, interval, on_time }
  }

  Program { games, over_by: @over_by, interval: none, on_time }
}

fn has_turn(game: Game, menu: [Game], played: [Game]) -> Bool {
  claim result == has_turn_left(game, menu, played)

  match game.kind {
    :repeated => true
    // Several lines may have the same game, and it's played once for each.
    :once => played.count(other => other == game) < menu.count(other => other == game)
    :finale => false
  }
}
