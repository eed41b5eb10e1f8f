// Games with several prizes, and games or prizes that are listed more than once.
import server/scenarios { CommandResult, run_command }
import ../main { bad_input, with_tool }
import ./inputs { on_three_tickets, one_card, tiny }

test "corners can be played ahead of a line and a house" with scenarios {
  expected = """
    Room: 3 cards, 90 balls

    Prize: corners (all four corners)
    First won between calls 4 and 89, after 61.3 on average.
    Chance that it's shared: 13.33%

    Prize: line (any one row)
    First won between calls 5 and 86, after 53.9 on average.
    Chance that it's shared: 3.80%

    Prize: house (every number)
    First won between calls 15 and 90, after 81.3 on average.
    Chance that it's shared: 12.02%

    Program: 2 games in 1:00:00
    Chance of finishing on time: 100%

    Game  Prizes                Over by (95% sure)
       1  corners, line, house             0:19:51
       2  corners, line, house             0:41:06

    """
  with_tool(() => {
    expect run_command("--brief", input: on_three_tickets("corners, line, house"))
      == CommandResult { stdout: expected }
  })
}

test "a game's prizes are named as they were listed, and each takes a check" with scenarios {
  input = """
    balls 10
    pace 10s
    check 5s
    gap 20s
    time 250s
    chance 50%
    game two-lines, corners, line, house
    card
      1 2 3
      4 5 6
      7 8 9
    card
      2 3 10
      5 9 1
      7 4 6
    """
  expected = """
    Room: 2 cards, 10 balls

    Prize: two-lines (any two rows)
    First won between calls 6 and 9, after 8.1 on average.
    Chance that it's shared: 47/105

    Prize: corners (all four corners)
    First won between calls 4 and 10, after 8.0 on average.
    Chance that it's shared: 1/7

    Prize: line (any one row)
    First won between calls 3 and 8, after 5.6 on average.
    Chance that it's shared: 61/280

    Prize: house (every number)
    First won between calls 9 and 10, after 9.8 on average.
    Chance that it's shared: 4/5

    Program: 1 game in 0:04:10
    Chance of finishing on time: 1

    Game  Prizes                           Over by (50% sure)
       1  two-lines, corners, line, house             0:02:00

    """
  with_tool(() => {
    expect run_command("--brief --exact", input: input) == CommandResult { stdout: expected }
  })
}

test "a game lasts until its last prize, and one that's left out is named" with scenarios {
  // The first number alone is always called within 3 calls, but a house may take 4.
  input = tiny.replace("game house", "pattern one\nx.\ngame one, house\ngame one")
  with_tool(() => {
    expect run_command("", input: input.replace("2m10s", "35s")).stdout.ends_with("""
         1  one                0:00:30

      No time for: one, house

      """)
    expect run_command("", input: input.replace("2m10s", "50s\ncheck 5s")).stdout
      .contains("1  one, house             0:00:50")
  })
}

test "a game is refused if its last prize could be won before another" with scenarios {
  with_tool(() => {
    expect run_command("", input: on_three_tickets("house, line, two-lines"))
      == bad_input("line 6: \"two-lines\" could be won before \"house\"")
    expect run_command("", input: on_three_tickets("line, corners"))
      == bad_input("line 6: \"corners\" could be won before \"line\"")
  })
}

test "a prize that's in two games is reported once" with scenarios {
  with_tool(() => {
    expect run_command("", input: "{tiny}game line, house").stdout.count("Prize: house") == 1
  })
}

test "a game that's listed twice is named once when there's no time for it" with scenarios {
  input = one_card + "game one\ngame house\ngame one, house\ngame house\ntime 40s\nchance 100%"
  with_tool(() => {
    expect run_command("--brief", input: input).stdout.ends_with("""
      Program: 1 game in 0:00:40
      Chance of finishing on time: 100%

      Game  Prizes  Over by (100% sure)
         1  one                 0:00:40

      No time for: house; one, house

      """)
  })
}

test "the same prizes in another order are another game" with scenarios {
  input = one_card + "game one, line, house\ngame line, one, house\nchance 100%\n"
  with_tool(() => {
    expect run_command("", input: "{input}time 40s").stdout
      .ends_with("\nNo time for: line, one, house\n")
    expect run_command("", input: "{input}time 30s").stdout.ends_with("""
      one, line, house                       50.00%
      line, one, house                       50.00%

      """)
  })
}

test "any line counts the diagonals, and the free square in the middle" with scenarios {
  input = """
    balls 12
    pace 10s
    check 5s
    gap 20s
    time 300s
    chance 90%
    game any-line, house
    card P0
    1 2 3
    4 * 5
    6 7 8
    card P1
    9 2 10
    11 * 4
    8 12 1
    """
  expected = """
    Room: 2 cards, 12 balls

    Prize: any-line (any row, column or diagonal)
    First won between calls 2 and 8, after 4.0 on average.
    Chance that it's shared: 659/5544

    Call     Time  First win  Won by now  Shared if won now
       2  0:00:20       4/33        4/33                  0  ████████████
       3  0:00:30    169/660      83/220              6/169  ██████████████████████████
       4  0:00:40   589/1980     334/495             54/589  ██████████████████████████████
       5  0:00:50   409/1980     349/396             77/409  █████████████████████
       6  0:01:00     35/396       32/33             79/245  █████████
       7  0:01:10      5/198     197/198             67/140  ███
       8  0:01:20      1/198           1                3/5  █

    Prize: house (every number)
    First won between calls 8 and 12, after 11.1 on average.
    Chance that it's shared: 1/3

    Call     Time  First win  Won by now  Shared if won now
       8  0:01:20      2/495       2/495                  0
       9  0:01:30     16/495        2/55                  0  ██
      10  0:01:40       8/55        2/11                  0  █████████
      11  0:01:50      16/33         2/3                  0  ██████████████████████████████
      12  0:02:00        1/3           1                  1  █████████████████████

    Program: 2 games in 0:05:00
    Chance of finishing on time: 1

    Game  Prizes           Over by (90% sure)
       1  any-line, house             0:02:10
       2  any-line, house             0:04:40

    """
  with_tool(() => {
    expect run_command("--exact", input: input) == CommandResult { stdout: expected }
  })
}
