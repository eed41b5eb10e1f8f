// Evenings with a start, once lines, a finale or an interval.
import server/scenarios { CommandResult, run_command }
import ../main { bad_input, with_tool }
import ./inputs { one_card, saturday, three_tickets, tiny }

test "an evening with a start, a special, an interval and a finale" with scenarios {
  expected = """
    Room: 3 cards, 90 balls

    Prize: corners (all four corners)
    First won between calls 4 and 89, after 61.3 on average.
    Chance that it's shared: 13.33%

    Prize: line (any one row)
    First won between calls 5 and 86, after 53.9 on average.
    Chance that it's shared: 3.80%

    Prize: letter T (as drawn)
    First won between calls 7 and 88, after 70.9 on average.
    Chance that it's shared: 0%

    Prize: two-lines (any two rows)
    First won between calls 10 and 88, after 70.8 on average.
    Chance that it's shared: 6.19%

    Prize: house (every number)
    First won between calls 15 and 90, after 81.3 on average.
    Chance that it's shared: 12.02%

    Program: 6 games in 2:00:00 from 19:30
    Chance of finishing on time: 99.81%

    Game  Prizes                  Over by (95% sure)
       1  corners                              19:48
       2  line                                 20:03
       3  letter T                             20:21
          Interval                             20:36
       4  corners                              20:50
       5  line                                 21:04
       6  line, two-lines, house               21:25

    """
  with_tool(() => {
    expect run_command("--brief", input: saturday) == CommandResult { stdout: expected }
  })
}

test "with a start, each game is over by a time of day, and no other time changes" with scenarios {
  with_tool(() => {
    plain = run_command("tiny").stdout
    result = run_command("", input: "{tiny}start 23:58")
    expect result.stdout == plain.cut_text("Program:").0 + """
      Program: 2 games in 0:02:10 from 23:58
      Chance of finishing on time: 93.75%

      Game  Prizes  Over by (90% sure)
         1  house                23:59
         2  house                00:01

      """

    rushed = tiny.replace("2m10s", "39s")
    expect run_command("", input: "{rushed}start 23:58") == run_command("", input: rushed)
  })
}

test "a start with one digit for the hour is refused" with scenarios {
  with_tool(() => {
    expect run_command("", input: one_card + "start 7:30\ngame house\ntime 60s\nchance 95%")
      == bad_input(
        "line 7: start has to be a time of day from 00:00 to 23:59, "
          + "with two digits on each side, such as 19:30"
      )
  })
}

test "once lines are named when there's no time for them, and when no game fits" with scenarios {
  input = one_card + "once house\ngame one\nonce one, house\nonce one\n"
  with_tool(() => {
    expect run_command("", input: "{input}time 30s\nchance 75%").stdout
      .ends_with("\nNo time for: house; one, house\n")
    expect run_command("--exact", input: "{input}time 30s\nchance 95%").stdout.ends_with("""
      No program: no game is 95% sure to finish in 0:00:30

      Prizes      Chance of finishing on time
      house                               1/2
      one                                 3/4
      one, house                          1/2

      """)
  })
}

test "three once lines, a tie for the interval and an evening that passes midnight" with scenarios {
  input = one_card
    + "check 0s\ngap 20s\ntime 600s\nchance 100%\nstart 23:58\ninterval 60s\n"
    + "once house\n".repeat(3)
  expected = """
    Room: 1 card, 4 balls

    Prize: house (every number)
    First won between calls 2 and 4, after 3.3 on average.
    Chance that it's shared: 0%

    Program: 3 games in 0:10:00 from 23:58
    Chance of finishing on time: 100%

    Game  Prizes    Over by (100% sure)
       1  house                   23:59
       2  house                   00:00
          Interval                00:01
       3  house                   00:02

    """
  with_tool(() => {
    expect run_command("--brief", input: input) == CommandResult { stdout: expected }
  })
}

test "a second finale is refused" with scenarios {
  with_tool(() => {
    expect run_command("", input: one_card + "finale house\nfinale line\ntime 60s\nchance 95%")
      == bad_input("line 8: finale is given twice")
  })
}

test "the finale's prize is reported where it's listed, and the chance includes the interval"
    with scenarios {
  input =
    one_card + "check 5s\ngap 10s\ntime 150s\nchance 50%\ninterval 30s\n" + "finale house\ngame one"
  expected = """
    Room: 1 card, 4 balls

    Prize: house (every number)
    First won between calls 2 and 4, after 3.3 on average.
    Chance that it's shared: 0

    Prize: one (as drawn)
    First won between calls 1 and 4, after 2.5 on average.
    Chance that it's shared: 0

    Program: 3 games in 0:02:30
    Chance of finishing on time: 71/96

    Game  Prizes    Over by (50% sure)
       1  one                  0:00:25
       2  one                  0:01:10
          Interval             0:01:40
       3  house                0:02:15

    """
  with_tool(() => {
    expect run_command("--brief --exact", input: input) == CommandResult { stdout: expected }
  })
}

test "the interval divides the time, and not the number of games" with scenarios {
  input = """
    balls 90
    pace 12s
    check 120s
    gap 60s
    time 7200s
    chance 95%
    interval 600s
    once corners, line, two-lines, house
    once house
    game line
    {three_tickets}
    """
  expected = """
    Room: 3 cards, 90 balls

    Prize: corners (all four corners)
    First won between calls 4 and 89, after 61.3 on average.
    Chance that it's shared: 13.33%

    Prize: line (any one row)
    First won between calls 5 and 86, after 53.9 on average.
    Chance that it's shared: 3.80%

    Prize: two-lines (any two rows)
    First won between calls 10 and 88, after 70.8 on average.
    Chance that it's shared: 6.19%

    Prize: house (every number)
    First won between calls 15 and 90, after 81.3 on average.
    Chance that it's shared: 12.02%

    Program: 6 games in 2:00:00
    Chance of finishing on time: 99.82%

    Game  Prizes                           Over by (95% sure)
       1  corners, line, two-lines, house             0:25:36
       2  house                                       0:45:36
          Interval                                    0:55:36
       3  line                                        1:10:24
       4  line                                        1:25:36
       5  line                                        1:40:24
       6  line                                        1:55:12

    """
  with_tool(() => {
    expect run_command("--brief", input: input) == CommandResult { stdout: expected }
  })
}

test "a program of one game has no interval, and the finale's prizes are never left out"
    with scenarios {
  input = one_card
    + "check 0s\ngap 0s\ntime 100s\nchance 100%\ninterval 60s\n"
    + "game one\nonce house\nfinale house"
  expected = """
    Room: 1 card, 4 balls

    Prize: one (as drawn)
    First won between calls 1 and 4, after 2.5 on average.
    Chance that it's shared: 0%

    Prize: house (every number)
    First won between calls 2 and 4, after 3.3 on average.
    Chance that it's shared: 0%

    Program: 1 game in 0:01:40
    Chance of finishing on time: 100%

    Game  Prizes  Over by (100% sure)
       1  house               0:00:40

    No time for: one

    """
  with_tool(() => {
    expect run_command("--brief", input: input) == CommandResult { stdout: expected }
  })
}

test "an interval of 0s still replaces a gap" with scenarios {
  input = one_card + "check 0s\ngap 60s\ntime 180s\nchance 100%\ninterval 0s\ngame house"
  expected = """
    Room: 1 card, 4 balls

    Prize: house (every number)
    First won between calls 2 and 4, after 3.3 on average.
    Chance that it's shared: 0%

    Program: 3 games in 0:03:00
    Chance of finishing on time: 100%

    Game  Prizes    Over by (100% sure)
       1  house                 0:00:40
       2  house                 0:02:20
          Interval              0:02:20
       3  house                 0:03:00

    """
  with_tool(() => {
    expect run_command("--brief", input: input) == CommandResult { stdout: expected }
  })
}
