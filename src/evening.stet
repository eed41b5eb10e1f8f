// Takes the host's file to the finished report.
import ./cards { max_sets }
import ./counting { Megabytes, usual_memory }
import ./games { ListedGame, Prize, are_played_in, names_tell_prizes_apart }
import ./odds { Odds, are_odds_of }
import ./program { Required }
import ./report { CountedPrize, CountedPrizes, Style }
import ./room { Room, read_room }
import ./schedule { Game, Timing }
import ./sections
import ./timings

pub data TangledPrize { name: Text }

pub data Report { text: Text, has_program: Bool }

pub fn work_out(text: Str, style: Style, memory: Megabytes = usual_memory) -> Report {
  // The whole file is read first, so that a mistake is reported without a wait.
  file = sections.split(text)
  room = read_room(file)
  listed = games.read(file, room)
  timing = timings.read_timing(file)
  required = timings.read_required_chance(file)
  report_on(room, listed, timing, required, style, memory)
}

// The menu has each of the host's games, with all of its checks and its last prize's true odds.
spec fn is_menu(menu: [Game], listed: [ListedGame], room: Room) -> Bool {
  menu.size == listed.size and every at, game in listed {
    menu[at].prizes == game.prizes.size
      and menu[at].kind == game.kind
      and are_odds_of(menu[at].length, room.balls, game.prizes[game.prizes.size - 1].sets)
  }
}

fn report_on(
  room: Room,
  listed: [ListedGame],
  timing: Timing,
  required: Required,
  style: Style,
  memory: Megabytes,
) -> Report {
  proved require names_tell_prizes_apart(listed), are_played_in(listed, room)

  // The report begins with the room whose cards and balls the odds are for.
  claim if succeeds { result.text.starts_with("{report.room_text(room)}\n") }

  // Each prize is shown with its own true odds, at the host's pace.
  claim before report.prize_text(prize, shown, pace, _) {
    are_odds_of(shown, room.balls, prize.sets) and pace == timing.pace
  }

  // The program is arranged from the host's games, times and required chance.
  claim before program.arrange(menu, times, chance) {
    is_menu(menu, listed, room) and times == timing and chance == required
  }

  // That's the program that's shown, and "no program" is shown only if there was none.
  claim before report.program_text(shown, _, _, _, _) {
    last program.arrange returned offer and identical(offer, some(shown))
  }

  claim before report.no_program_text(_, _, _, _) { last program.arrange returned none }
  claim if succeeds { result.has_program == report.program_text called }

  // Either way, it's shown with the same games, times and required chance.
  claim before report.program_text(_, menu, times, chance, _) {
    is_menu(menu, listed, room) and times == timing and chance == required
  }

  claim before report.no_program_text(menu, times, chance, _) {
    is_menu(menu, listed, room) and times == timing and chance == required
  }

  counted = count_prizes(listed, room, memory)
  menu = listed.map(game => timed(game, counted))
  offer = program.arrange(menu, timing, required)
  Report {
    text: report.full_text(room, counted, menu, offer, timing, required, style),
    has_program: offer is not none,
  }
}

// Counts each prize just once, however many games have it.
fn count_prizes(listed: [ListedGame], room: Room, memory: Megabytes) -> CountedPrizes {
  proved require names_tell_prizes_apart(listed)
  claim if succeeds {
    are_true(result, listed, room) and every game in listed { are_counted(game.prizes, result) }
  }

  var counted = CountedPrizes()
  for done, game in listed {
    invariant are_true(counted, listed, room)
    invariant every earlier in listed[..done] { are_counted(earlier.prizes, counted) }

    for at, prize in game.prizes {
      invariant are_true(counted, listed, room) and are_counted(game.prizes[..at], counted)

      if counted.has(prize.name) { continue }
      counted[prize.name] = CountedPrize { prize, odds: count(prize, room, memory) }
    }
  }

  counted
}

fn count(prize: Prize, room: Room, memory: Megabytes) -> Odds {
  proved require prize.sets.size <= max_sets

  odds.of_prize(room.balls, prize.sets, memory) catch _ { fail TangledPrize { name: prize.name } }
}

fn timed(game: ListedGame, counted: CountedPrizes) -> Game {
  Game {
    name: game.prizes.map(prize => prize.name).join(", "),
    prizes: game.prizes.size,
    length: counted[game.last_prize().name].odds,
    kind: game.kind,
  }
}

spec fn are_counted(prizes: [Prize], counted: CountedPrizes) -> Bool {
  every prize in prizes { counted.has(prize.name) }
}

// The odds are true of the prize that they're kept with, and of every prize that has its name.
spec fn are_true(counted: CountedPrizes, listed: [ListedGame], room: Room) -> Bool {
  every _, found in counted { are_odds_of(found.odds, room.balls, found.prize.sets) }
    and every game in listed {
      every prize in game.prizes {
        if counted.get(prize.name) is some(found) {
          are_odds_of(found.odds, room.balls, prize.sets)
        }
      }
    }
}
