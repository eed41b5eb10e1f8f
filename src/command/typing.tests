// How cards, names, comments and line breaks are typed, and the slips that are refused.
import server/scenarios { CommandResult, run_command }
import ../main { bad_input, with_tool }
import ./inputs { on_three_tickets, one_card, saturday, three_tickets }

test "tickets whose blanks are typed as * are refused" with scenarios {
  input = on_three_tickets("corners").replace(three_tickets, """
    card P0
    4 10 27 * * 57 67 * *
    5 11 * 33 42 * 69 * *
    8 12 * * * 59 * 74 88
    card P1
    * * 23 32 49 * 66 * 84
    6 12 26 * * * 69 71 *
    7 * 29 36 * 57 * 79 *
    card P2
    6 11 * * * 50 60 70 *
    * 14 * 35 45 57 * * 89
    7 19 25 * * * 63 79 *
    """)
  with_tool(() => {
    expect run_command("--brief", input: input) == bad_input(
      "line 7: this card looks like a ticket with * for its blanks. "
        + "Leave out the blanks, since * is a free square"
    )
  })
}

test "the message for a bad square doesn't lead to typing blanks as *" with scenarios {
  input = on_three_tickets("line").replace("4 10 27 57 67", "4 10 27 - - 57 67 - -")
  with_tool(() => {
    expect run_command("", input: input) == bad_input(
      "line 8: \"-\" isn't a number from 1 to 90, or * for a free square. Leave out the blanks"
    )
  })
}

test "a top row that's typed between `card` and the name is refused" with scenarios {
  input = on_three_tickets("house")
    .replace(three_tickets, "card 4 10 27 57 67 Morag\n5 11 33 42 69\n8 12 59 74 88")
  with_tool(() => {
    expect run_command("", input: input) == bad_input(
      "line 7: this card's name has a row of numbers. Put each row on a line of its own"
    )
  })
}

test "a top row after a card's number is refused" with scenarios {
  input = on_three_tickets("house")
    .replace(three_tickets, "card #1 4 10 27 57 67\n5 11 33 42 69\n8 12 59 74 88")
  with_tool(() => {
    expect run_command("", input: input) == bad_input(
      "line 7: this card's name has a row of numbers. Put each row on a line of its own"
    )
  })
}

test "a # with a digit after it is part of a name, and any other starts a comment" with scenarios {
  input = """
    balls 4
    pace 10s #1 number
    check 5s
    gap 0s
    time 100s
    chance 95%
    game Special #1, house #two prizes
    pattern Special #1
    x .
    #1 is my card
    card #1 # 3 4
    1 2
    """
  expected = """
    Room: 1 card, 4 balls

    Prize: Special #1 (as drawn)
    First won between calls 1 and 4, after 2.5 on average.
    Chance that it's shared: 0

    Prize: house (every number)
    First won between calls 2 and 4, after 3.3 on average.
    Chance that it's shared: 0

    Program: 2 games in 0:01:40
    Chance of finishing on time: 1

    Game  Prizes             Over by (95% sure)
       1  Special #1, house             0:00:50
       2  Special #1, house             0:01:40

    """
  with_tool(() => {
    expect run_command("--brief --exact", input: input) == CommandResult { stdout: expected }
  })
}

test "a pattern whose name would read as two games is refused" with scenarios {
  input = "game top; left\npattern top; left\nx .\n{one_card}time 60s\nchance 95%"
  with_tool(() => {
    expect run_command("", input: input) == bad_input(
      "line 2: a pattern needs a name, with no commas, semicolons or control characters"
    )
  })
}

fn stray_break_on(line: Int) -> CommandResult {
  bad_input("line {line}: this line has a stray line break. Delete it, and start a new line there")
}

test "a comment doesn't swallow the finale" with scenarios {
  input = saturday.replace("drops out\n", "drops out{each("\r", "\u{2028}")}")
  with_tool(() => {
    expect run_command("--brief", input: input) == stray_break_on(13)
  })
}

test "a lone carriage return doesn't join a card's rows" with scenarios {
  input = "card\n1 2\r3 4\ngame line\npace 10s\ntime 1h\nchance 95%"
  with_tool(() => {
    expect run_command("--brief", input: input) == stray_break_on(2)
  })
}

test "a file from Windows is read, with its byte-order mark and CR LF" with scenarios {
  input = """
    pace 12s
    check 45s
    gap 120s
    time 3600s
    chance 95%
    game ends
    once corners
    pattern ends
    x . . . .
    x . . . .
    x . . . .
    or
    . . . . x
    . . . . x
    . . . . x
    card P0
    4 10 27 57 67
    5 11 33 42 69
    8 12 59 74 88
    card P1
    23 32 49 66 84
    6 12 26 69 71
    7 29 36 57 79
    """
  expected = """
    Room: 2 cards, 90 balls

    Prize: ends (any of 2 drawn shapes)
    First won between calls 3 and 87, after 48.6 on average.
    Chance that it's shared: 0%

    Prize: corners (all four corners)
    First won between calls 4 and 89, after 64.7 on average.
    Chance that it's shared: 0%

    Program: 3 games in 1:00:00
    Chance of finishing on time: 100%

    Game  Prizes   Over by (95% sure)
       1  ends                0:15:09
       2  corners             0:32:42
       3  ends                0:46:51

    """
  with_tool(() => {
    scenarios.write_file("club/evening.txt", "\u{feff}{input}\n".replace("\n", "\r\n"))
    expect run_command("--brief club/evening.txt") == CommandResult { stdout: expected }
  })
}
