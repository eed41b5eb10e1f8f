# When Someone Calls Bingo

This command is for the host of a small bingo night at which every call takes a known time. You give
it your own cards (up to a dozen), your games and the time that you have. It works out exactly when
each prize will first be won and how often it will be shared, and it arranges a program of games that
is as likely to finish on time as you ask.

## Planning an evening
Build the command once, and then give it a file that describes your evening.

    stet build -o tmp/bingo
    tmp/bingo --brief examples/saturday.txt

It prints this report:

    Room: 3 cards, 90 balls

    Prize: corners (all four corners)
    First won between calls 4 and 89, after 61.3 on average.
    Chance that it's shared: 13.33%

    Prize: line (any one row)
    First won between calls 5 and 86, after 53.9 on average.
    Chance that it's shared: 3.80%

    Prize: letter T (as drawn)
    First won between calls 7 and 88, after 70.9 on average.
    Chance that it's shared: 0%

    Prize: two-lines (any two rows)
    First won between calls 10 and 88, after 70.8 on average.
    Chance that it's shared: 6.19%

    Prize: house (every number)
    First won between calls 15 and 90, after 81.3 on average.
    Chance that it's shared: 12.02%

    Program: 6 games in 2:00:00 from 19:30
    Chance of finishing on time: 99.81%

    Game  Prizes                  Over by (95% sure)
       1  corners                              19:48
       2  line                                 20:03
       3  letter T                             20:21
          Interval                             20:36
       4  corners                              20:50
       5  line                                 21:04
       6  line, two-lines, house               21:25

The report gives each prize's odds, in the order that your games first name them, and then the
program. "Over by" is the earliest time by which a game has ended with the chance that you asked for.
The interval is over by the previous game's time plus its own length.

To plan your own evening, copy examples/saturday.txt or examples/friday.txt and change it. If you name
no file, the command reads standard input. It has these options:

- `--brief` leaves out a table for each prize. That table shows, call by call, the chances of a first
  win, of a win by now, and of a shared prize if it's won on that call.
- `--exact` shows chances as fractions, in place of percentages to the nearest 0.01%.
- `--whole` shows chances as whole percentages, for signing to the room, so 13.33% and 12.5% are both
  `13%`. It can't be used with `--exact`.
- `--memory MB` says roughly how much memory a count may use, which is otherwise 4,000 MB.

A chance that would round to a false 0% or 100% shows as `<0.01%` or `>99.99%`, or with `--whole` as
`<1%` or `>99%`. If no program fits, the report ends with "No program" and a table of the chances that
fell short. One that could pass for your required chance shows as less than it, as in `<62.5%`.

## Writing the file
This is a complete file, with every kind of line in it.

    pace 12s       # for each call, at least 1s
    time 1h30m     # for the whole evening, up to 24h
    chance 95%     # that you require of finishing on time

    # You can leave out these five.
    check 45s      # to check each prize, or else none
    gap 2m         # between games, or else none
    interval 15m   # replaces one gap, and comes out of the time
    start 19:30    # from 00:00 to 23:59, with two digits on each side
    balls 90       # up to 90, or else 90

    game line                       # has a turn in every round
    once ends                       # takes its turn, and then drops out
    finale line, two-lines, house   # is always played, once and last

    pattern ends   # any of its shapes wins
      x . . . .
      x . . . .
      x . . . .
      or
      . . . . x
      . . . . x
      . . . . x

    card Morag
       4 10 27 57 67
       5 11 33 42 69
       8 12 59 74 88

    card Hamish
       4 23 49 66 84
      16 33 50 71 85
       9 28 37 59 90

### Games and prizes
A `game`, `once` or `finale` line lists the prizes that are won from one run of calls. Each prize is
a pattern. You needn't draw `line` (any row), `two-lines`, `house`, `corners` or `any-line` (any row,
column or diagonal).

All of a game's prizes are open from the first call, so each has the same odds as when it's played
alone. In `game corners, line, house`, a line that comes before the corners is paid at once. A game
ends with its last prize, which has to be one that can't be won before any of the others on your
cards. So `game line, corners` is refused.

The games take turns in the order you list them, round after round. A game is skipped unless the whole
evening still fits, with the finale and the interval, and the program ends when no game does. The
interval then goes where the two halves' average lengths are most nearly equal, and a tie goes to the
later place. A program of one game has no interval.

### Cards, names and comments
- **All of the cards are the same size,** and no number is on a card twice. Two cards may be identical.
- **Leave out a ticket's blanks.** A `*` is a free square, even if you meant a blank. But a card is
  refused if every row has nine squares, four or more of them `*`.
- **Put each row on a line of its own.** A card's name is only a label, but it's refused if it has a
  whole row of two or more squares anywhere in it, as in `card 4 10 27 57 67 Morag`. Squares count
  only as separate words. So a row that punctuation joins to the name isn't noticed, as in
  `card Morag:4 10 27 57 67` or `card 4 10 27 57 67, Morag`, and nor is a row of one square.
- **`#1` can be part of a name.** On a `card`, `pattern`, `game`, `once` or `finale` line, a `#` with
  a digit straight after it belongs to the name, as in `game Special #1, house`. Every other `#`
  starts a comment, so `game Special #A, house` is just `game Special`.
- **A pattern's name can't have a comma or a semicolon,** since those separate prizes and games.
- **A line ends with a line feed,** or Windows' carriage return and line feed. It's refused if a
  carriage return, vertical tab, form feed, U+0085, U+2028 or U+2029 has text on both sides of it,
  even in a comment. Pasted text can have these, and an editor may show them as line breaks.

## Limits
The command never estimates, so it refuses a prize that it can't count exactly.

**Some prizes overlap too much to count** in the usual 4,000 MB. This table shows about how many cards
each standard prize works for. Copies of a card count towards these limits, just as other cards do.

| Prize | 90-ball tickets | 75-ball cards |
|-|-|-|
| `house` or `corners` | 12 | 12 |
| `line` | 12 | 10 |
| `two-lines` | 12 | 7 |
| `any-line` | 8 | 4 |

A dozen 90-ball tickets take a few seconds at most for any of these but `any-line`. A count that only
just fits can take most of a minute.

**A prize's shapes times the number of cards can be at most 6500,** which is 541 shapes for a dozen
cards. Any more is refused before anything is counted, and `--memory` doesn't lift this limit. It
applies to standard patterns too, but not to one that no game uses. `two-lines`, for example, has a
shape for each pair of rows.

**A prize near that limit takes minutes to plan,** and may then still overlap too much. It took about
four minutes for 541 shapes of eleven squares on a dozen tickets, and over nine for 6,500 shapes of
forty on one card. Planning takes under 100 MB, which `--memory` doesn't cover.

**A long program is slow to arrange.** One of 60 games takes a second or two. But examples/friday.txt
with `pace 3s` and `time 24h` has 228 games, and took 95 seconds on one machine and about 130 on another.

## Exit codes
| Exit code | Meaning |
|-|-|
| 0 | A program is offered. |
| 1 | No program fits, but the odds are still printed. |
| 2 | There's a mistake in the file or the options. |
| 3 | The report couldn't be written. |
| 4 | A prize has too many shapes, or overlaps too much to count exactly. |

`--help` exits with 101 if its output can't be written.

## What's proved, and what's only tested
The working-out is proved. Reading your file and putting the report together are only tested. The
proofs assume that every order of the balls is equally likely, and that each game starts with a full
bag. They hold with any options, but don't rule out a crash.

### Proved about the cards and the odds
- An accepted room has 1 to 12 cards, each with as many squares as the others. Every number is in
  the bag, and none is on a card twice.
- A prize needs just the numbers that its pattern's shapes cover on each card.
- The odds are exact for your cards, however they overlap. At each call, the three chances are what a
  look at every possible draw would give. A prize is shared only if two or more cards win on the same
  call. src/winning.stet defines these terms.
- The report's first line is about the same room as the odds.
- No count is planned for a prize that's over the limit of 6500, and only such a prize is refused as
  having too many shapes.

### Proved about the program
- However the balls fall, all of a game's prizes have been won by the call that wins its last one.
  Each game is timed by its last prize's odds, with a check for each prize.
- A program is offered only if it meets your required chance of finishing on time. Its chance is
  exact, and counts the finale and the interval. If you ask for 100%, no run of the balls can make
  it late.
- It holds only your games, and plays no `once` line twice. Your finale is played once, and last.
- It's full. One more `game`, or an unplayed `once` line, wouldn't fit at the end, or just before
  the finale if you have one.
- You get no program only if your finale doesn't fit alone or, with no finale, no game does.
- With two or more games, your interval comes exactly once, at the place that "Games and prizes" gives.
- Each "Over by" is exact before it's rounded, and counts any interval before it.

### Proved about rounding a chance
- It's written as 0% or 0 only if it's impossible, and as 100% or 1 only if it's certain.
- Any other percentage is the nearest one, with a half rounded up, or else a true bound.
- The rounding for the "No program" table never makes a chance that falls short read as enough.

### Checked in every run
A run would stop if one of these were false.
- No count is negative, and the chances of a first win add up to one. Given that, it's proved that
  the chance of a win by now never falls, and reaches exactly one.
- Every shape needs at least one ball, and none that's not in the bag. No count overflows.

### Only tested
- Tests check that the cards, drawn patterns, kinds of game and settings are the ones you typed, that
  a good file is accepted, and that a bad setting or a second finale is refused. They also cover the
  standard patterns' shapes, and which prizes a refusal names.
- Tests check how blanks, names, comments and line breaks are read, including that a comment never
  hides what follows a line break.
- Tests check that the games take turns in the order listed, that prizes are reported in the order
  first named, and which games are named under "No time for" and "No program".
- Tests check which number, rounding and name go where in the report. They cover the first line's two
  numbers, the digits of a fraction or of your required chance, the rounding of times, the times of
  day, the interval's row, the earliest, latest and average calls, the bars and the exit codes.
- Tests check that `--whole` changes nothing in the report but its chances, and is refused with
  `--exact`.
- Tests check that a few deals of a dozen tickets can be counted in the memory allowed, and that too
  many shapes are refused promptly. slow/planning.sh measures the memory that planning takes. The
  other times and limits above were measured by hand.

The `--exact` and `--whole` reports, apart from their bars, are compared with small rooms in which
every order of the balls is played. For a dozen tickets, each call's odds are compared by checksum with
a second exact count. They're also compared with inclusion and exclusion (for `house`), with 40,000
played games, and with the same tickets renumbered.

## Changing the program
Start at src/evening.stet, which takes the file to the finished report. NOTES.md has the rules that
must always hold, and the finer ones that this page leaves out. A module's tests are beside it, and the
tests of the whole command are in src/main.tests and src/command/. The scripts in test/ and slow/ run
the built command. These two commands check the proofs and all of the tests but those in slow/:

    stet prove --thorough
    stet test --thorough --scripts
