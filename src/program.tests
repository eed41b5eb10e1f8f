import ./samples

fn names(program: Program?) -> Text {
  program?.games.map(game => game.name).join(" ") else "nothing"
}

fn calls(available: Int) -> Timing { Timing { pace: 1000, available: available * 1000 } }

test "the games take turns, and a short one fills the end" {
  // The first game always takes 4 calls, and the second takes 1 to 4.
  menu = [samples.game_needing(4), samples.game_needing(1)]
  expect names(arrange(menu, calls(16), 10_000)) == "4 1 4 1"
  expect names(arrange(menu, calls(11), 2500)) == "4 1 4"
  expect names(arrange(menu, calls(11), 5000)) == "4 1 4"
  expect names(arrange(menu, calls(11), 8000)) == "4 1 1"
  expect names(arrange(menu, calls(3), 7500)) == "1"
}

test "a chance that's met exactly is enough" {
  menu = [samples.game_needing(1)]
  expect names(arrange(menu, calls(5), 6250)) == "1 1"
  expect names(arrange(menu, calls(5), 6251)) == "1"
  expect names(arrange(menu, calls(2), 5001)) == "nothing"
}

test "a once game takes its turn, and then drops out" {
  special = Game { ..samples.game_needing(4), kind: :once }
  usual = samples.game_needing(1)
  expect names(arrange([usual, special], calls(20), 10_000)) == "1 4 1 1 1"
  expect names(arrange([special, usual, special], calls(20), 10_000)) == "4 1 4 1 1"
  expect names(arrange([special, samples.game_needing(4), usual], calls(20), 10_000)) == "4 4 1 4 1"
  expect names(arrange([special], calls(20), 10_000)) == "4"
}

test "the finale is played once and last, and the other games leave time for it" {
  finale = Game { ..samples.game_needing(4), kind: :finale }
  usual = samples.game_needing(1)
  menu = if each(true, false) { [finale, usual] } else { [usual, finale] }
  expect names(arrange(menu, calls(16), 10_000)) == "1 1 1 4"
  expect names(arrange(menu, calls(7), 7500)) == "1 4"
  expect names(arrange(menu, calls(7), 7501)) == "4"
  expect names(arrange(menu, calls(3), 7500)) == "nothing"
  expect names(arrange([finale], calls(16), 10_000)) == "4"
}

test "no games make no program" { expect arrange([], calls(5), 1) is none }

// Tries all 24 orders of the four balls in every game. Returns how many of the evenings end by the
// deadline, and how many there are.
fn play_out(games: [Game], timing: Timing, deadline: Int) -> (Int, Int) {
  var endings = Map.of_pairs([(-timing.gap, 1)])
  for game in games {
    lengths = List.filled_by(24, order => length_of(game, order))
    var next = Map<Int, Int>()
    for ending, evenings in endings {
      for length in lengths {
        later = ending + timing.gap + length * timing.pace + game.prizes * timing.check
        next.get_or_insert(later, 0) += evenings
      }
    }

    endings = next
  }

  (endings.filter((ending, _) => ending <= deadline).values().sum(), endings.values().sum())
}

// The game's name says how many of the first balls it needs.
fn length_of(game: Game, order: Int) -> Int {
  var bag: List<Int> = [1, 2, 3, 4], digits = order, length = 0
  for call in 1..=4 {
    left = bag.size
    if "{bag.remove(digits % left)}" <= game.name { length = call }
    digits /= left
  }

  length
}

fn ends_by(games: [Game], timing: Timing, deadline: Int, required: Required) -> Bool {
  (on_time, all) = play_out(games, timing, deadline)
  on_time * 10_000 >= all * required
}

type Few = Int where 1 <= it <= 4
type Short = Int where 0 <= it <= 3000
type Long = Int where 0 <= it <= 10_000

test "a program holds up when every evening is played out" (
  sizes: [(Few, Few); 3],
  slower: Short,
  check: Short,
  gap: Short,
  less_time: Long,
  required: Required,
) {
  menu = sizes.map(((numbers, prizes)) => Game { ..samples.game_needing(numbers), prizes })
  timing = Timing { pace: 1000 + slower, check: check / 8, gap, available: 10_000 - less_time }
  program = arrange(menu, timing, required)
  games = program?.games else []
  for game in menu {
    expect not ends_by(games + [game], timing, timing.available, required)
  }

  offer = program else return
  expect ends_by(games, timing, timing.available, required)
  for at, time in offer.over_by {
    expect ends_by(games[..at + 1], timing, time, required)
    expect not ends_by(games[..at + 1], timing, time - 1, required)
  }
}
