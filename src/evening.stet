// Takes the host's file to the finished report.
import ./counting { Megabytes, usual_memory }
import ./games { Prize }
import ./odds { Odds }
import ./program
import ./report { Style }
import ./room { Room }
import ./schedule { Game }
import ./sections
import ./timings

pub data TangledPrize { name: Text }

pub data Report { text: Text, has_program: Bool }

pub fn work_out(text: Str, style: Style, memory: Megabytes = usual_memory) -> Report {
  // The whole file is read first, so that a mistake is reported without a wait.
  file = sections.split(text)
  hall = room.read(file)
  wanted = games.read(file, hall)
  timing = timings.read_timing(file)
  required = timings.read_required_chance(file)

  var parts = List<Text>(), odds_by_prize = Map<Text, Odds>()
  for game in wanted {
    for prize in game.prizes {
      if odds_by_prize.has(prize.name) { continue }
      odds_by_prize[prize.name] = count(prize, hall, memory)
      parts.push(report.prize_text(prize, odds_by_prize[prize.name], timing.pace, style))
    }
  }

  menu = wanted.map(game => Game {
    name: game.prizes.map(prize => prize.name).join(", "),
    prizes: game.prizes.size,
    length: odds_by_prize[game.last_prize().name],
  })

  offer = program.arrange(menu, timing, required)
  parts.push(match offer {
    some(found) => report.program_text(found, menu, timing, required, style)
    none => report.no_program_text(menu, timing, required, style)
  })

  Report { text: parts.join("\n"), has_program: offer is not none }
}

fn count(prize: Prize, hall: Room, memory: Megabytes) -> Odds {
  odds.of_prize(hall.balls, prize.sets, memory) catch _ { fail TangledPrize { name: prize.name } }
}
