// The whole report, and its first line.
import server/scenarios { CommandResult, run_command }
import ../main { with_tool }
import ./inputs { one_card, tiny }

test "the whole report" with scenarios {
  expected = """
    Room: 2 cards, 4 balls

    Prize: house (every number)
    First won between calls 2 and 4, after 2.9 on average.
    Chance that it's shared: 33.33%

    Call     Time  First win  Won by now  Shared if won now
       2  0:00:20     33.33%      33.33%                 0%  ████████████████████████
       3  0:00:30     41.67%      75.00%             20.00%  ██████████████████████████████
       4  0:00:40     25.00%        100%               100%  ██████████████████

    Program: 2 games in 0:02:10
    Chance of finishing on time: 93.75%

    Game  Prizes  Over by (90% sure)
       1  house              0:00:40
       2  house              0:02:10

    """
  with_tool(() => {
    expect run_command("tiny") == CommandResult { stdout: expected }
    expect run_command("", input: tiny) == CommandResult { stdout: expected }
  })
}

test "one card's whole report" with scenarios {
  expected = """
    Room: 1 card, 4 balls

    Prize: house (every number)
    First won between calls 2 and 4, after 3.3 on average.
    Chance that it's shared: 0%

    Call     Time  First win  Won by now  Shared if won now
       2  0:00:20     16.67%      16.67%                 0%  ██████████
       3  0:00:30     33.33%      50.00%                 0%  ████████████████████
       4  0:00:40     50.00%        100%                 0%  ██████████████████████████████

    Program: 1 game in 0:00:40
    Chance of finishing on time: 100%

    Game  Prizes  Over by (100% sure)
       1  house               0:00:40

    """
  with_tool(() => {
    expect run_command("", input: one_card + "game house\ntime 40s\nchance 100%")
      == CommandResult { stdout: expected }
  })
}

test "a report begins with the room, with any options and even if no game fits" with scenarios {
  options = each("", "--brief", "--exact", "--brief --exact --memory 1")
  (time, exit_code) = each(("2m10s", u8(0)), ("39s", u8(1)))
  with_tool(() => {
    result = run_command(options, input: tiny.replace("2m10s", time))
    expect result.exit_code == exit_code
    expect result.stdout.starts_with("Room: 2 cards, 4 balls\n\nPrize: house")
  })
}

test "one card and one ball are singular" with scenarios {
  input = "balls 1\ncard\n1\ngame house\npace 10s\ntime 10s\nchance 100%"
  with_tool(() => {
    expect run_command("", input: input).stdout.starts_with("Room: 1 card, 1 ball\n\nPrize: house")
  })
}

test "the report shows that 75-ball cards were counted with 90 balls" with scenarios {
  input = """
    pace 12s
    check 45s
    gap 120s
    time 1800s
    chance 95%
    game line
    card
       3 17 33 48 62
       7 21 38 52 66
       9 24  * 55 69
      12 27 41 57 71
      15 30 44 60 75
    card
       1 16 31 46 62
       5 21 35 50 64
       9 23  * 55 68
      11 26 40 58 72
      14 29 44 59 74

    """
  expected = """
    Room: 2 cards, 90 balls

    Prize: line (any one row)
    First won between calls 4 and 85, after 51.2 on average.
    Chance that it's shared: 3.69%

    Program: 2 games in 0:30:00
    Chance of finishing on time: 98.17%

    Game  Prizes  Over by (95% sure)
       1  line               0:14:21
       2  line               0:28:54

    """
  with_tool(() => {
    expect run_command("--brief", input: input) == CommandResult { stdout: expected }
    expect run_command("--brief", input: "{input}balls 75").stdout
      .starts_with("Room: 2 cards, 75 balls\n\n")
  })
}

const twins_report: Str = embed "twins_report.txt"

test "two copies of a ticket always share the prize" with scenarios {
  input = "balls 90\npace 12s\ncheck 0s\ngap 0s\ntime 1080s\nchance 95%\ngame line\n"
    + "card\n4 10 27 57 67\n5 11 33 42 69\n8 12 59 74 88\n".repeat(2)
  with_tool(() => {
    expect run_command("", input: input) == CommandResult { stdout: twins_report }
  })
}
