# When Someone Calls Bingo

Works out exactly when your own bingo cards (up to a dozen) will first win and how often prizes are
shared, and arranges an evening's games to finish on time.

    stet build -o tmp/bingo
    tmp/bingo examples/friday.txt

That takes about a second. For each prize it prints the odds, call by call, and then the program:

    Prize: line (any one row)
    First won between calls 5 and 78, after 41.7 on average.
    Chance that it's shared: 4.61%

    Call     Time  First win  Won by now  Shared if won now
    ...
      42  0:08:24      4.43%      51.07%              3.54%  ██████████████████████████████
    ...
    Program: 6 games in 1:45:00
    Chance of finishing on time: 99.99%

    Game  Prizes                  Over by (95% sure)
       1  line, two-lines, house             0:18:51
       2  corners                            0:33:24
    ...

`--brief` leaves out the call-by-call tables, and `--exact` shows chances as fractions. With no file
it reads standard input.

## The file

    pace 12s     # for each call, at least 1s
    check 45s    # to check each prize (none if left out)
    gap 2m       # between games (none if left out)
    time 1h30m   # for the whole evening, up to 24h
    chance 95%   # required, of finishing on time
    balls 90     # up to 90 (90 if left out)

    game line, two-lines, house   # three prizes from one run of calls
    game ends

    pattern ends   # any of its shapes wins
      x . . . .
      x . . . .
      x . . . .
      or
      . . . . x
      . . . . x
      . . . . x

    card Morag   # leave out the blanks, and write * for a free square
       4 10 27 57 67
       5 11 33 42 69
       8 12 59 74 88

    card Hamish
       4 23 49 66 84
      16 33 50 71 85
       9 28 37 59 90

You needn't draw `line` (any row), `two-lines`, `house`, `corners` or `any-line` (any row, column or
diagonal). The games take turns in the order you list them, round after round. One that no longer
fits is skipped, and the program ends when none does.

| Exit code | Meaning |
|-|-|
| 0 | A program is offered |
| 1 | No game fits. The odds are still printed |
| 2 | A mistake in the file or the options |
| 3 | The output couldn't be written |
| 4 | A pattern overlaps too much to count exactly |

## What it can't do
It never estimates. A dozen 90-ball tickets take a few seconds at most for `line`, `two-lines`,
`house` and `corners`, but some patterns overlap too much to count in the 4,000 MB that `--memory`
allows by default. On 75-ball cards, `house` and `corners` work for a dozen, `line` for about ten and
**`any-line` for only about four**. On 90-ball tickets, `any-line` works for about eight.

A program of 60 games takes a second or two to arrange, and one of 250 about a minute.

## What's proved, and what isn't
**Proved,** given each game's odds and the times that were read:
- A program is offered only if it meets your required chance of finishing on time, and the chance
  that comes with it is exact. If you ask for 100%, no run of the balls can make it late.
- It holds only your games, and none of them could be added at its end. You get no program only if
  no game fits alone.
- The chance that someone has won never falls, and reaches exactly one. This rests on a check in
  every run, which would stop the program if a count were negative or they didn't add up to the whole.

**Only tested:**
- The counting itself, including shared prizes. It's compared with a look at every possible draw in
  small rooms. For a dozen tickets, it's compared with inclusion and exclusion (`house`), with 40,000
  played games, and with the same tickets renumbered.
- Reading the file, the order of the games, the "Over by" times, rounding and all that's printed.
