# When Someone Calls Bingo

Works out exactly when your own bingo cards (up to a dozen) will first win and how often prizes are
shared, and arranges an evening's games to finish on time.

    stet build -o tmp/bingo
    tmp/bingo examples/friday.txt

That takes about a second. It prints the numbers of cards and balls that it used, each prize's odds,
call by call, and then the program:

    Room: 12 cards, 90 balls

    Prize: line (any one row)
    First won between calls 5 and 78, after 41.7 on average.
    Chance that it's shared: 4.61%

    Call     Time  First win  Won by now  Shared if won now
    ...
      42  0:08:24      4.43%      51.07%              3.54%  ██████████████████████████████
    ...
    Program: 6 games in 1:45:00
    Chance of finishing on time: 99.99%

    Game  Prizes                  Over by (95% sure)
       1  line, two-lines, house             0:18:51
       2  corners                            0:33:24
    ...

`--brief` leaves out the call-by-call tables, and `--exact` shows chances as fractions. With no file
it reads standard input.

`--whole` shows each chance as the nearest whole percentage, for signing to the room: 13.33% is `13%`,
and 12.5% is too. Nothing else changes, and it can't be used with `--exact`. A chance that would round
to a false 0% or 100% shows as `<1%` or `>99%`. Under "No program", one that could pass for your
required chance shows as less than it, as in `<95%` or `<62.5%`.

## The file

    pace 12s     # for each call, at least 1s
    check 45s    # to check each prize (none if left out)
    gap 2m       # between games (none if left out)
    time 1h30m   # for the whole evening, up to 24h
    chance 95%   # required, of finishing on time
    balls 90     # up to 90 (90 if left out)

    game line, two-lines, house   # three prizes from one run of calls
    game ends

    pattern ends   # any of its shapes wins
      x . . . .
      x . . . .
      x . . . .
      or
      . . . . x
      . . . . x
      . . . . x

    card Morag   # leave out the blanks, and write * for a free square
       4 10 27 57 67
       5 11 33 42 69
       8 12 59 74 88

    card Hamish
       4 23 49 66 84
      16 33 50 71 85
       9 28 37 59 90

You needn't draw `line` (any row), `two-lines`, `house`, `corners` or `any-line` (any row, column or
diagonal). The games take turns in the order you list them, round after round. One that no longer
fits is skipped, and the program ends when none does.

All of a game's prizes are open from the first call, so in `game corners, line, house` a line that
comes before the corners is paid at once. A game ends with its last prize, which has to be one that
can't be won before any of the others on your cards. So `game line, corners` is refused.

### Cards, names and comments
- **Leave out a ticket's blanks.** A card is refused if every row has nine squares, four or more of
  them `*`. On any other card `*` is a free square, even if you meant a blank.
- **Put each row on a line of its own.** A card's name is refused if it has a whole row of two or
  more squares anywhere in it, as in `card 4 10 27 57 67 Morag`. Squares count only as separate
  words, so the row in `card Morag:4 10 27 57 67` isn't noticed, and nor is a row of one square.
- **`#1` can be part of a name.** On a `card`, `pattern`, `game`, `once` or `finale` line, a `#` with
  a digit straight after it belongs to the name, as in `game Special #1, house`. Every other `#`
  starts a comment, so `game Special #A, house` is just `game Special`.
- **A pattern's name can't have a comma or a semicolon,** since those separate prizes and games.
- **A line ends with a line feed,** or Windows' carriage return and line feed. It's refused if a
  carriage return, vertical tab, form feed, U+0085, U+2028 or U+2029 has text on both sides of it,
  even in a comment. Pasted text can have these, and an editor may show them as line breaks.

## An evening with a shape
Four more lines are optional. examples/saturday.txt has them all:

    time 2h
    start 19:30    # from 00:00 to 23:59, with two digits on each side
    interval 15m   # replaces one gap, and comes out of the time

    game corners
    game line
    once letter T                   # takes its turn, and then drops out
    finale line, two-lines, house   # always played, once and last

Its report ends:

    Program: 6 games in 2:00:00 from 19:30
    Chance of finishing on time: 99.81%

    Game  Prizes                  Over by (95% sure)
       1  corners                              19:48
       2  line                                 20:03
       3  letter T                             20:21
          Interval                             20:36
       4  corners                              20:50
       5  line                                 21:04
       6  line, two-lines, house               21:25

A game is added only if the whole evening still fits, with the finale and the interval. The interval
then goes where the halves' average lengths are most nearly equal. A program of one game has none.

## Exit codes
| Exit code | Meaning |
|-|-|
| 0 | A program is offered |
| 1 | The finale doesn't fit alone or, with no finale, no game does. The odds are still printed |
| 2 | A mistake in the file or the options |
| 3 | The report couldn't be written |
| 4 | A prize has too many shapes, or overlaps too much to count exactly |

## What it can't do
It never estimates. A dozen 90-ball tickets take a few seconds at most for `line`, `two-lines`,
`house` and `corners`, but some patterns overlap too much to count in the 4,000 MB that `--memory`
allows by default. On 75-ball cards, `house` and `corners` work for a dozen, `line` for about ten and
**`any-line` for only about four**. On 90-ball tickets, `any-line` works for about eight. A
count that only just fits can take most of a minute.

**A prize's shapes times the number of cards can be at most 6500,** which is 541 shapes for a dozen
cards. Any more is refused before anything is counted, and `--memory` doesn't lift this limit. It
applies to standard patterns too, but not to one that no game uses. `two-lines`, for example, has a
shape for each pair of rows. A prize within the limit may still overlap too much. `--memory` doesn't
cover planning its count, which takes under 100 MB. But near the limit, planning takes minutes: about
four for 541 shapes of eleven squares on a dozen tickets, and over nine for 6,500 of forty on one card.

A program of 60 games takes a second or two to arrange, and one of 250 about a minute.

## What's proved, and what isn't
The working-out is proved. Reading your file and putting the report together are only tested. The
proofs assume that every order of the balls is equally likely, and that each game starts with a full
bag. They hold with any options, but don't rule out a crash.

**Proved about the cards and the odds:**
- An accepted room has 1 to 12 cards, each with as many squares as the others. Every number is in
  the bag, and none is on a card twice.
- A prize needs just the numbers that its pattern's shapes cover on each card.
- The odds are exact for your cards, however they overlap. At each call, the chances of a first win,
  of a win by now and of a shared prize are what a look at every possible draw would give. A prize
  is shared only if two or more cards win on the same call. (src/winning.stet defines these.)
- The report's first line is about the same room as the odds.
- No count is planned for a prize whose shapes times the cards is over 6500, and only such a prize is
  refused as having too many shapes.

**Proved about the program:**
- However the balls fall, all of a game's prizes have been won by the call that wins its last one.
  Each game is timed by its last prize's odds, with a check for each prize.
- A program is offered only if it meets your required chance of finishing on time. Its chance is
  exact, and counts the finale and the interval. If you ask for 100%, no run of the balls can make
  it late.
- It holds only your games, and plays no `once` line twice. Your finale is played once, and last.
- It's full. One more `game`, or an unplayed `once` line, wouldn't fit at the end, or just before
  the finale if you have one.
- You get no program only if your finale doesn't fit alone or, with no finale, no game does.
- Your interval comes exactly once, between two games, unless there's only one game. It goes where
  the halves' exact average lengths are most nearly equal, and a tie goes to the later place.
- Before rounding, a game's "Over by" is the earliest time by which it has ended with your required
  chance, counting any interval before it. The interval's is the previous game's plus its length.

**Proved about rounding a chance:**
- It's written as 0% or 0 only if it's impossible, and as 100% or 1 only if it's certain.
- Any other percentage is the nearest 0.01% (or 1%, with `--whole`), with a half rounded up, or else
  a true bound such as "<0.01%" or ">99%".
- The rounding for the "No program" table never makes a chance that falls short read as enough.

That the report uses the right rounding in each place, including that table, is only tested. So are
the digits of your required chance, in a heading or in a `--whole` bound such as "<95%".

**Checked in every run,** which would stop if one were false:
- No count is negative, and the chances of a first win add up to one. Given that, it's proved that
  the chance of a win by now never falls, and reaches exactly one.
- Every shape needs at least one ball, and none that's not in the bag. No count overflows.

**Only tested:**
- Reading the file: that the cards, drawn patterns, kinds of game and settings are the ones you
  typed, that a good file is accepted, and that a bad setting or a second finale is refused. So are
  the standard patterns' shapes, and which prizes a refusal names.
- The rules under "Cards, names and comments", including that a comment never hides what follows a
  line break.
- Putting the report together: which number and which game's name go where, the first line's two
  numbers, the digits of a fraction, the rounding of times, the times of day, the interval's row,
  the earliest, latest and average calls, the bars and the exit codes.
- That `--whole` changes nothing in the report but its chances, and is refused with `--exact`.
- That the games take turns in the order listed, that prizes are reported in the order first named,
  and which games are named under "No time for" and "No program".
- That a dozen tickets can be counted in the memory allowed, for a few deals, and that too many
  shapes are refused promptly. slow/planning.sh measures the memory that planning takes. The other
  times and limits above were measured by hand.

The `--exact` and `--whole` reports, apart from their bars, are compared with small rooms in which
every order of the balls is played. For a dozen tickets, each call's odds, including "Shared if won
now", are compared by checksum with a second exact count. They're also compared with inclusion and
exclusion (`house`), with 40,000 played games, and with the same tickets renumbered.
