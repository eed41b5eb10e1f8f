// The text that the host reads.
import unicode
import ./chance { Chance, rounded_ratio }
import ./games { Prize }
import ./odds { Odds }

const longest_bar = 30

pub data Style { is_exact: Bool = false, is_brief: Bool = false }

fn Style.show(self, chance: Chance) -> Text {
  if @is_exact { chance.fraction() } else { chance.percent() }
}

pub fn prize_text(prize: Prize, odds: Odds, style: Style) -> Text {
  average = odds.average_tenths()
  summary = """
    Prize: {prize.name} ({prize.meaning})
    First won between calls {odds.earliest_call()} and {odds.latest_call()}, after {average / 10}.{average % 10} on average.
    Chance that it's shared: {style.show(odds.is_shared())}

    """
  if style.is_brief { summary } else { "{summary}\n{call_table(odds, style)}" }
}

fn call_table(odds: Odds, style: Style) -> Text {
  var rows: List<List<Text>> = [["Call", "First win", "Won by now", "Shared if won now"]]
  for call in odds.earliest_call()..=odds.latest_call() {
    rows.push([
      "{call}",
      style.show(odds.first_on(call)),
      style.show(odds.won_by(call)),
      odds.is_shared_on(call).map(shared => style.show(shared)) else "-",
      bar(odds, call),
    ])
  }

  unicode.format_table(rows, [:right, :right, :right, :right, :left])
}

// The likeliest call has the longest bar.
fn bar(odds: Odds, call: Size) -> Text {
  var most = odds.first[call]
  for ways in odds.first {
    if ways.compare(most) > 0 { most = ways }
  }

  "█".repeat(rounded_ratio(odds.first[call], most, longest_bar))
}
