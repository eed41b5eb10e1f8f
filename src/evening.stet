// Takes the host's file to the finished report.
import ./counting { Megabytes, usual_memory }
import ./games
import ./odds { Odds }
import ./report { Style }
import ./room
import ./sections

pub data TangledPrize { name: Text }

pub fn work_out(text: Str, style: Style, memory: Megabytes = usual_memory) -> Text {
  file = sections.split(text)
  hall = room.read(file)
  wanted = games.read(file, hall)

  var parts = List<Text>(), odds_by_prize = Map<Text, Odds>()
  for game in wanted {
    for prize in game {
      if odds_by_prize.has(prize.name) { continue }
      prize_odds = odds.of_prize(hall.balls, prize.sets, memory) catch _ {
        fail TangledPrize { name: prize.name }
      }

      parts.push(report.prize_text(prize, prize_odds, style))
      odds_by_prize[prize.name] = prize_odds
    }
  }

  parts.join("\n")
}
