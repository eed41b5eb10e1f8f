# Notes

## Rules that must always hold
1. The odds are exact for our own cards. Cards that share numbers are never treated as independent.
2. The chance that someone has won never falls as calls go on, and reaches exactly one.
3. A prize is shared only when two or more cards win on the same call, even if one player holds them
   all. One card that finishes two lines at once is one winner.
4. I'm offered a program only if it meets my required chance of finishing on time. That chance and
   each "Over by" are exact, before rounding, for the evening as printed, interval and finale included.
5. No `game`, and no unplayed `once` line, could be added to a program and still meet that chance,
   however long the program is. I get no program only if my finale doesn't fit alone or, with no
   finale, no game does.
6. Rounding never makes a thing look certain or impossible when it isn't, or makes a chance of
   finishing on time look like enough when it isn't.
7. A card or a setting that can't be right is refused, and never guessed at.
8. However the balls fall, all of a game's prizes have been won by the call that wins its last one,
   so no game is timed as shorter than it is.
9. The report's first line gives the numbers of cards and balls that its odds were worked out for.
10. Every program ends with my finale, plays no `once` line twice, and has my interval exactly once,
    between two games, unless it has only one game.
11. `--whole` changes only how chances are written. I get the same games, interval, times and exit
    code as without it.
12. A comment never hides what follows a line break: a line feed, carriage return, vertical tab, form
    feed, U+0085, U+2028 or U+2029.

## Other rules
These are the rules that neither SPEC.md nor README.md gives.

### Reading the file
- A file needs at least one `game`, `once` or `finale` line. The finale and each setting may be given
  only once.
- Keywords and patterns' names are case-sensitive.
- A time has to be in whole milliseconds, but any part of a microsecond is dropped first.
- The required chance is from 0.01% to 100%, with at most two decimal places.
- When a card's name is searched for a row, a square is `*` or any number from 1 to 90, even with a
  smaller bag. A `#` starts a new word, so `card 4 10 27 57 67#1` is refused, and `#4` isn't a square.
- Whitespace of any kind isn't text, so a line break with only that before or after it on its line
  isn't stray. A message's line number counts only line feeds.
- A run that's refused prints nothing on standard output. `--whole` with `--exact` is refused before
  the file is read.

### Prizes
- On a 90-ball ticket, a drawn pattern's columns are each row's first to fifth numbers.
- Only square cards have diagonals.
- A game is refused if it has a prize twice, or one that needs no calls, such as a free square alone.
- A game's last prize may be won on the same call as another. If it could be won sooner, the refusal
  names it and the first listed prize that it could come before.
- A shape that's drawn twice counts twice toward the limit of 6500. That refusal gives the line of
  the first game with such a prize, and may come before a mistake in a later game or in the times.

### The program
- Every game uses all of the cards, and every win is claimed on its call. Each prize gets one check,
  even if it's shared or is won on the same call as another.
- An evening that ends exactly when the time runs out is on time, and a chance that's exactly the
  required one is enough.
- Each `game` or `once` line has its own turn, even if another line has the same prizes.
- The interval replaces one gap even if it's shorter than the gap, or is 0s. When it's placed, a
  half's length counts its calls, its checks and the gaps inside it.

### The report
- The first line is there with any options, and even if no game fits. A blank line follows it, and it
  says `1 card` or `1 ball` for just one.
- A prize's table runs from the first call that can win to the last. Its Time column counts only
  the calls, and not the checks of other prizes.
- A game is named by its prizes as they were listed, and two games are the same if they list the same
  prizes in the same order. "No time for" and "No program" name a game once, where it was first listed.
- "No time for" names `game` and `once` lines, but never one that's the same as a game in the
  program, even the finale. The table under "No program" has only the finale's row or, with no
  finale, the `game` and `once` lines.
- Times are rounded up to the second, except that the time under "No program" is rounded down.
  `start` goes in the program's heading, and makes each "Over by" a time of day, rounded up to the
  minute. Midnight is 00:00.
- Without `--whole`, a game that just misses a required 95% shows as <95.00%.
- With `--whole`, each exact chance is rounded by itself, so a column needn't add up. A program's
  chance is the nearest even if that's below the required one: a program that's 62.4% sure meets a
  required 62.3%, and shows as 62%.
- With `--whole`, under "No program", <1% and >99% also give way to a required chance that's within
  them, as in <0.5% or <99.9%. Against a required 100%, >99% stays.
