// How --brief, --exact and --whole change the report.
import server/scenarios { CommandResult, run_command }
import ../main { bad_input, with_tool }
import ./inputs { one_card, saturday, three_balls, tiny }

test "--exact shows fractions, and --brief leaves out the calls" with scenarios {
  with_tool(() => {
    expect run_command("tiny --exact").stdout.contains("5/12         3/4                1/5")
    brief = run_command("tiny --brief").stdout
    expect brief.contains("shared: 33.33%") and not brief.contains("Won by now")
  })
}

test "--exact rounds no chance, with a program or without one" with scenarios {
  with_tool(() => {
    exact = run_command("tiny --exact").stdout
    expect exact.contains("Chance that it's shared: 1/3\n")
    expect exact.contains("Chance of finishing on time: 15/16\n")
    expect run_command("--exact", input: tiny.replace("2m10s", "39s")).stdout.ends_with(" 3/4\n")
  })
}

test "--whole rounds a whole evening's chances, with the options in any order" with scenarios {
  input = saturday.replace("time 2h", "time 1h55m")
  expected = """
    Room: 3 cards, 90 balls

    Prize: corners (all four corners)
    First won between calls 4 and 89, after 61.3 on average.
    Chance that it's shared: 13%

    Prize: line (any one row)
    First won between calls 5 and 86, after 53.9 on average.
    Chance that it's shared: 4%

    Prize: letter T (as drawn)
    First won between calls 7 and 88, after 70.9 on average.
    Chance that it's shared: 0%

    Prize: two-lines (any two rows)
    First won between calls 10 and 88, after 70.8 on average.
    Chance that it's shared: 6%

    Prize: house (every number)
    First won between calls 15 and 90, after 81.3 on average.
    Chance that it's shared: 12%

    Program: 6 games in 1:55:00 from 19:30
    Chance of finishing on time: 96%

    Game  Prizes                  Over by (95% sure)
       1  corners                              19:48
       2  line                                 20:03
       3  letter T                             20:21
          Interval                             20:36
       4  corners                              20:50
       5  line                                 21:04
       6  line, two-lines, house               21:25

    """
  options = each("--brief --whole", "--whole --brief")
  with_tool(() => {
    expect run_command(options, input: input) == CommandResult { stdout: expected }
  })
}

test "--whole rounds each chance in a table by itself" with scenarios {
  input = """
    balls 10
    pace 10s
    check 5s
    gap 10s
    time 140s
    chance 75%
    game line
    card P0
    7 8
    3 9
    card P1
    6 7
    3 10
    card P2
    6 7
    2 9
    """
  expected = """
    Room: 3 cards, 10 balls

    Prize: line (any one row)
    First won between calls 2 and 8, after 4.4 on average.
    Chance that it's shared: 31%

    Call     Time  First win  Won by now  Shared if won now
       2  0:00:20        11%         11%                20%  ███████████████
       3  0:00:30        20%         31%                24%  ██████████████████████████
       4  0:00:40        23%         54%                28%  ██████████████████████████████
       5  0:00:50        21%         75%                34%  ███████████████████████████
       6  0:01:00        15%         90%                39%  ███████████████████
       7  0:01:10         8%         98%                46%  ██████████
       8  0:01:20         3%        100%                56%  ███

    Program: 2 games in 0:02:20
    Chance of finishing on time: 95%

    Game  Prizes  Over by (75% sure)
       1  line               0:01:05
       2  line               0:02:00

    """
  with_tool(() => {
    expect run_command("--whole", input: input) == CommandResult { stdout: expected }
  })
}

test "--whole rounds a half up, and leaves the required chance as it is" with scenarios {
  input = one_card.replace("balls 4", "balls 8") + "game one\ntime 70s\nchance 62.50%"
  expected = """
    Room: 1 card, 8 balls

    Prize: one (as drawn)
    First won between calls 1 and 8, after 4.5 on average.
    Chance that it's shared: 0%

    Call     Time  First win  Won by now  Shared if won now
       1  0:00:10        13%         13%                 0%  ██████████████████████████████
       2  0:00:20        13%         25%                 0%  ██████████████████████████████
       3  0:00:30        13%         38%                 0%  ██████████████████████████████
       4  0:00:40        13%         50%                 0%  ██████████████████████████████
       5  0:00:50        13%         63%                 0%  ██████████████████████████████
       6  0:01:00        13%         75%                 0%  ██████████████████████████████
       7  0:01:10        13%         88%                 0%  ██████████████████████████████
       8  0:01:20        13%        100%                 0%  ██████████████████████████████

    Program: 1 game in 0:01:10
    Chance of finishing on time: 88%

    Game  Prizes  Over by (62.5% sure)
       1  one                  0:00:50

    """
  with_tool(() => {
    expect run_command("--whole", input: input) == CommandResult { stdout: expected }
  })
}

test "--whole shows what's impossible as 0% and what's certain as 100%" with scenarios {
  input = one_card + "game house\ntime 80s\nchance 100%"
  expected = """
    Room: 1 card, 4 balls

    Prize: house (every number)
    First won between calls 2 and 4, after 3.3 on average.
    Chance that it's shared: 0%

    Program: 2 games in 0:01:20
    Chance of finishing on time: 100%

    Game  Prizes  Over by (100% sure)
       1  house               0:00:40
       2  house               0:01:20

    """
  with_tool(() => {
    expect run_command("--whole --brief", input: input) == CommandResult { stdout: expected }
  })
}

test "--whole rounds the chances under \"No program\"" with scenarios {
  input = one_card + "game house\nonce one\ntime 20s\nchance 90%"
  expected = """
    Room: 1 card, 4 balls

    Prize: house (every number)
    First won between calls 2 and 4, after 3.3 on average.
    Chance that it's shared: 0%

    Prize: one (as drawn)
    First won between calls 1 and 4, after 2.5 on average.
    Chance that it's shared: 0%

    No program: no game is 90% sure to finish in 0:00:20

    Prizes  Chance of finishing on time
    house                           17%
    one                             50%

    """
  with_tool(() => {
    expect run_command("--brief --whole", input: input)
      == CommandResult { exit_code: 1, stdout: expected }
  })
}

test "--whole doesn't show a game or a finale that just misses as meeting the chance"
    with scenarios {
  input = three_balls + "{each("game", "finale")} house\ntime 20s\n"
  (required, shown) = each(("67%", "<67%"), ("66.67%", "<66.67%"), ("67.01%", "67%"))
  with_tool(() => {
    result = run_command("--whole", input: "{input}chance {required}")
    expect result.exit_code == 1 and result.stdout.ends_with(" {shown}\n")
  })
}

test "--whole doesn't show a long shot as impossible, or a near thing as certain" with scenarios {
  // Two houses take all of 60 balls twice over only once in 900 evenings.
  input = "balls 60\ncard\n1 2\ngame house\npace 1s\ntime 119s\nchance 99%"
  with_tool(() => {
    shown = run_command("--whole", input: input).stdout
    expect shown.contains("\n   2  0:00:02        <1%         <1%                 0%")
    expect shown.contains("Chance of finishing on time: >99%\n")
  })
}

test "--whole with --exact is refused" with scenarios {
  with_tool(() => {
    expect run_command(each("--whole --exact", "--exact --brief --whole"), input: tiny)
      == bad_input("--whole can't be used with --exact (see --help)")
  })
}

test "--whole shows a finale that rounds up to the required chance as less than it" with scenarios {
  input = "balls 30\npace 1s\ncheck 0s\ngap 0s\ntime 28s\nchance 87%\nfinale house\ncard P0\n1 2"
  expected = """
    Room: 1 card, 30 balls

    Prize: house (every number)
    First won between calls 2 and 30, after 20.7 on average.
    Chance that it's shared: 0%

    Call     Time  First win  Won by now  Shared if won now
       2  0:00:02        <1%         <1%                 0%  █
       3  0:00:03        <1%          1%                 0%  ██
       4  0:00:04         1%          1%                 0%  ███
       5  0:00:05         1%          2%                 0%  ████
       6  0:00:06         1%          3%                 0%  █████
       7  0:00:07         1%          5%                 0%  ██████
       8  0:00:08         2%          6%                 0%  ███████
       9  0:00:09         2%          8%                 0%  ████████
      10  0:00:10         2%         10%                 0%  █████████
      11  0:00:11         2%         13%                 0%  ██████████
      12  0:00:12         3%         15%                 0%  ███████████
      13  0:00:13         3%         18%                 0%  ████████████
      14  0:00:14         3%         21%                 0%  █████████████
      15  0:00:15         3%         24%                 0%  ██████████████
      16  0:00:16         3%         28%                 0%  ████████████████
      17  0:00:17         4%         31%                 0%  █████████████████
      18  0:00:18         4%         35%                 0%  ██████████████████
      19  0:00:19         4%         39%                 0%  ███████████████████
      20  0:00:20         4%         44%                 0%  ████████████████████
      21  0:00:21         5%         48%                 0%  █████████████████████
      22  0:00:22         5%         53%                 0%  ██████████████████████
      23  0:00:23         5%         58%                 0%  ███████████████████████
      24  0:00:24         5%         63%                 0%  ████████████████████████
      25  0:00:25         6%         69%                 0%  █████████████████████████
      26  0:00:26         6%         75%                 0%  ██████████████████████████
      27  0:00:27         6%         81%                 0%  ███████████████████████████
      28  0:00:28         6%         87%                 0%  ████████████████████████████
      29  0:00:29         6%         93%                 0%  █████████████████████████████
      30  0:00:30         7%        100%                 0%  ██████████████████████████████

    No program: the finale isn't 87% sure to finish in 0:00:28

    Prizes  Chance of finishing on time
    house                          <87%

    """
  with_tool(() => {
    expect run_command("--whole", input: input) == CommandResult { exit_code: 1, stdout: expected }
  })
}

test "--whole doesn't round a program's chance up to 100%" with scenarios {
  input = "balls 30\npace 1s\ncheck 0s\ngap 0s\ntime 59s\nchance 99%\ngame house\ncard P0\n1 2"
  expected = """
    Room: 1 card, 30 balls

    Prize: house (every number)
    First won between calls 2 and 30, after 20.7 on average.
    Chance that it's shared: 0%

    Program: 2 games in 0:00:59
    Chance of finishing on time: >99%

    Game  Prizes  Over by (99% sure)
       1  house              0:00:30
       2  house              0:00:59

    """
  with_tool(() => {
    expect run_command("--whole --brief", input: input) == CommandResult { stdout: expected }
  })
}
