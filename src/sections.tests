import random
import ./evening { work_out }
import ./report { Style }
import ./samples { every_kind_of_line }

// Returns "accepted", or else the mistake's line and message. A mistake with no line gets 0.
pub fn verdict_of<E>(reading: fn() fails Mistake | E) -> Text {
  reading() catch Mistake { line, message } { return "{line else 0}: {message}" }
  "accepted"
}

test "comments, blank lines, a byte-order mark and CR LF are ignored" {
  expect split("\u{feff}# Friday\r\nballs\t9 # few\r\n\r\ncard Wee Morag\r\n  1 2\r\n") == [
    Section { line: 2, keyword: :balls, value: "9" },
    Section { line: 4, keyword: :card, value: "Wee Morag", rows: [Row { line: 5, text: "1 2" }] },
  ]
}

test "a line that belongs nowhere is refused" {
  expect split("card\n1 2\ngmae line") fails Mistake { line: some(3), .. }
  expect split("balls 9\n1 2") fails Mistake { line: some(2), .. }
  expect split("1 2") fails Mistake { line: some(1), .. }
}

test "a # starts a new word" {
  section = split("card#1 4\t27#2#3x  Morag#note")[0]
  expect section.keyword == :card and section.words() == ["#1", "4", "27", "#2", "#3x", "Morag"]
}

test "any other # starts a comment, which changes nothing" {
  var lines = every_kind_of_line.lines().map(line => copy line)
  at = each(0..lines.size)
  comment = each("#", "# 1", "#two, #2", "##1", "#-1", "#\u{661}", "#1 2", "#0")
  is_named = ["card", "pattern", "game", "once", "finale"].any(word => lines[at].starts_with(word))
  if is_named and comment is "#1 2" | "#0" { return }

  lines[at].add("{each("", " ")}{comment}\n{comment}")
  expect work_out(lines.join("\n"), Style {}) == work_out(every_kind_of_line, Style {})
}

const line_breaks: List<Text> = ["\r", "\u{b}", "\u{c}", "\u{85}", "\u{2028}", "\u{2029}"]

test "no kind of line break hides a line or joins two, wherever it is" {
  lines = every_kind_of_line.lines()
  line = each(1..lines.size)
  comment = each("", " #", " # note ", " #1")
  line_break = line_breaks[each(0..line_breaks.size)]
  gap = each("", " ", "\r", "# ")
  input = "{lines[..line].join("\n")}{comment}{line_break}{gap}{lines[line..].join("\n")}"
  verdict = verdict_of(() => { _ = work_out(input, Style {}) })
  expect verdict.starts_with("{line}: this line has a stray line break")
}

test "a line break with nothing on one side of it changes nothing" {
  line_break = line_breaks[each(0..line_breaks.size)]
  ending = each(
    "\r\n",
    "\r\r\n",
    "\r \n\u{c}",
    " # note{line_break}\n",
    " #{line_break} \t{line_break}\u{a0}\r\n",
  )
  input = "\u{feff}\r{every_kind_of_line.replace("\n", ending)}\r"
  expect work_out(input, Style {}) == work_out(every_kind_of_line, Style {})
}

// The lines of a good file that has every keyword, though it may leave out `pattern`.
fn random_file(edit rng: random.Rng, has_pattern: Bool) -> List<Text> {
  rows = 1 + rng.below(3)
  columns = 2 + rng.below(4)
  var lines: List<Text> = [
    "balls 15", "pace 9s", "check 1m", "gap 2m", "interval 3m", "time 9m", "chance 90%",
    "start 19:30", "game house", "once line", "finale house",
  ]
  if has_pattern {
    lines.append(["pattern all"] + List.filled(rows, "x ".repeat(columns)))
  }

  var squares = List.filled_by(15, at => "{at + 1}") + ["*"]
  for _ in 0..=rng.below(3) {
    rng.shuffle(edit squares)
    lines.push(["card", "card Wee Morag", "card 7"][rng.below(3)])
    for row in squares[..rows * columns].chunks(columns) { lines.push(row.join(" ")) }
  }

  lines
}

// The slip is made at every use of the keyword, as a habit would be, so the cards still match.
test "a line that's run into a keyword's line is refused, and never left out" (seed: u64) {
  var rng = random.new(seed)
  keyword = each(Keyword.all)
  lines = random_file(edit rng, has_pattern: keyword == :pattern)
  _ = work_out(lines.join("\n"), Style {})

  run_on = lines.map(line => if line.starts_with(keyword.name) { "{line} " } else { "{line}\n" })
  expect work_out(run_on.join(""), Style {}) fails Mistake { .. }
}
