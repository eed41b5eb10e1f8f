// What's printed when the finale, or every game, is too long.
import server/scenarios { CommandResult, run_command }
import ../main { with_tool }
import ./inputs { one_card, three_balls, tiny }

test "if no game fits, no program is offered" with scenarios {
  with_tool(() => {
    result = run_command("", input: tiny.replace("2m10s", "39s"))
    expect result.exit_code == 1 and not result.stdout.contains("Program:")
    expect result.stdout.ends_with("""
      No program: no game is 90% sure to finish in 0:00:39

      Prizes  Chance of finishing on time
      house                        75.00%

      """)
  })
}

test "the time in which nothing fits isn't rounded up to one in which a game does" with scenarios {
  with_tool(() => {
    expect run_command("", input: tiny.replace("2m10s", "40s")).exit_code == 0
    expect run_command("", input: tiny.replace("2m10s", "39.5s")).stdout
      .contains("no game is 90% sure to finish in 0:00:39\n")
  })
}

test "a game that just misses the required chance isn't shown as meeting it" with scenarios {
  input = three_balls + "game house\ntime 20s\nchance 66.67%"
  with_tool(() => {
    expect run_command("", input: input).stdout.ends_with("""
      No program: no game is 66.67% sure to finish in 0:00:20

      Prizes  Chance of finishing on time
      house                       <66.67%

      """)
    expect run_command("", input: input.replace("66.67%", "66.68%")).stdout.ends_with(" 66.67%\n")
  })
}

test "a game that's listed twice has one row when no game fits" with scenarios {
  input = one_card + "game house\ngame one\ngame house\ntime 30s\nchance 95%"
  with_tool(() => {
    result = run_command("--brief --exact", input: input)
    expect result.exit_code == 1
    expect result.stdout.ends_with("""
      No program: no game is 95% sure to finish in 0:00:30

      Prizes  Chance of finishing on time
      house                           1/2
      one                             3/4

      """)
  })
}

test "if the finale doesn't fit alone there's no program, though another game would fit"
    with scenarios {
  input = one_card + "time 30s\nchance 75%\ngame one\nfinale house"
  expected = """
    Room: 1 card, 4 balls

    Prize: one (as drawn)
    First won between calls 1 and 4, after 2.5 on average.
    Chance that it's shared: 0

    Prize: house (every number)
    First won between calls 2 and 4, after 3.3 on average.
    Chance that it's shared: 0

    No program: the finale isn't 75% sure to finish in 0:00:30

    Prizes  Chance of finishing on time
    house                           1/2

    """
  with_tool(() => {
    expect run_command("--brief --exact", input: input)
      == CommandResult { exit_code: 1, stdout: expected }
  })
}

test "a finale that just misses the required chance isn't shown as meeting it" with scenarios {
  input = three_balls + "finale house\ntime 20.5s\nchance 66.67%"
  with_tool(() => {
    expect run_command("", input: input).stdout.ends_with("""
      No program: the finale isn't 66.67% sure to finish in 0:00:20

      Prizes  Chance of finishing on time
      house                       <66.67%

      """)
  })
}

test "half a second more is no help if a call takes ten" with scenarios {
  input = three_balls + "check 0s\ngap 0s\ntime 20.5s\nchance 66.67%\ngame house"
  expected = """
    Room: 1 card, 3 balls

    Prize: house (every number)
    First won between calls 1 and 3, after 2.0 on average.
    Chance that it's shared: 0%

    No program: no game is 66.67% sure to finish in 0:00:20

    Prizes  Chance of finishing on time
    house                       <66.67%

    """
  with_tool(() => {
    expect run_command("--brief", input: input) == CommandResult { exit_code: 1, stdout: expected }
  })
}
