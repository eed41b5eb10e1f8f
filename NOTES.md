# Notes

## Open questions about the spec
1. A top row is still lost if punctuation joins it to the name on every card, as in
   `card Morag:4 10 27 57 67` or `card 4 10 27 57 67, Morag`. Should those be refused too? That would
   also refuse some names that work today.
2. A prize just within the limit of 6500 takes little memory to plan, but can take many minutes, and
   then be refused as overlapping too much. Should the limit be lower?

## Rules that must always hold
1. The odds are exact for our own cards. Cards that share numbers are never treated as independent.
2. The chance that someone has won never falls as calls go on, and reaches exactly one.
3. A prize is shared only when two or more cards win on the same call. One card that finishes two
   lines at once is one winner.
4. I'm offered a program only if it meets my required chance of finishing on time. That chance and
   each "Over by" are exact, before rounding, for the evening as printed, interval and finale included.
5. No `game`, and no unplayed `once` line, could be added to a program and still meet that chance. I
   get no program only if my finale doesn't fit alone or, with no finale, no game does.
6. Rounding never makes a thing look certain or impossible when it isn't, or makes a chance of
   finishing on time look like enough when it isn't.
7. A card or a setting that can't be right is refused, and never guessed at.
8. However the balls fall, all of a game's prizes have been won by the call that wins its last one,
   so no game is timed as shorter than it is.
9. The report's first line gives the numbers of cards and balls that its odds were worked out for.
10. Every program ends with my finale, plays no `once` line twice, and has my interval exactly once,
    between two games, unless it has only one game.
11. `--whole` changes only how chances are written. I get the same games, interval, times and exit
    code as without it.
12. A comment never hides what follows a line break: a line feed, carriage return, vertical tab, form
    feed, U+0085, U+2028 or U+2029.

## Other rules
- Every game uses all of the cards and a full bag of balls, and every win is claimed on its call.
- An evening that ends exactly when the time runs out is on time, and a chance that's exactly the
  required one is enough.
- A prize has the same odds in any game as when it's played alone. The report names a game's prizes
  as they were listed.
- A game's last prize may be won on the same call as another. If it could be won sooner, the refusal
  names it and the first listed prize that it could come before.
- A game is refused if it has a prize twice.
- Each prize gets its own check, even if two are won on the same call. A shared prize gets just one.
- Sharing is counted by cards, so a prize is shared even if one player holds both winning cards.
- A program's length has no cap.
- A file needs at least one `game`, `once` or `finale` line. Prizes are written and checked in the
  same way after each, and their odds are printed in the order that these lines first name them.
- Each `once` line counts by itself, even if another line has the same prizes.
- `finale`, `interval` and `start` may each be given only once.
- A game is added only if the whole evening still fits: the games so far, this one, the finale and
  the interval. So a second game is left out if there's no time for the interval too.
- The interval replaces one gap, even if it's shorter than the gap, or is 0s. It goes where the
  halves' exact average lengths are most nearly equal, and ties go to the later place. A half's
  length counts its calls, its checks and the gaps inside it.
- The interval's row has no number. It's over by the previous game's time, before rounding, plus the
  interval.
- If the finale doesn't fit alone there's no program, even if another game would fit, and the table
  has only the finale's row. With no finale, that table lists the `game` and `once` lines.
- "No time for" names `game` and `once` lines, but never one that's the same as a game in the
  program, even the finale.
- `start` is from 00:00 to 23:59, with two digits on each side. It changes only the program's heading
  and its "Over by" times.
- Every report begins with a line such as `Room: 12 cards, 90 balls` (or `1 card`, `1 ball`) and a
  blank line, with any options and even if no game fits. A refused file, or a pattern that can't be
  counted, prints nothing on standard output.
- A game that's listed twice gets two turns in each round. Under "No time for" and "No program" it's
  named once, where it was first listed. Two games are the same if they list the same prizes in the
  same order.
- All cards are the same size, and no number is on a card twice. Two cards may be identical,
  though copies can make a prize overlap too much to count.
- A card's name is only a label for the host. When it's searched for a row, a square is `*` or any
  number from 1 to 90, even with a smaller bag. A `#` starts a new word, so `card 4 10 27 57 67#1`
  is refused, and `#4` isn't a square.
- Whitespace of any kind isn't text, so a line break with only that before or after it on its line
  isn't stray. A message's line number counts only line feeds.
- Keywords and patterns' names are case-sensitive.
- On a 90-ball ticket, a drawn pattern's columns are each row's first to fifth numbers.
- Only square cards have diagonals.
- A shape that's drawn twice counts twice toward the limit of 6500. That refusal gives the line of
  the first game with such a prize, and may come before a mistake in a later game or in the times.
- A pattern that needs no calls, such as a free square alone, is refused.
- A time has to be in whole milliseconds, but any part of a microsecond is dropped first.
- The required chance is from 0.01% to 100%, with at most two decimal places.
- Without `--whole`, percentages are rounded to the nearest 0.01%, but show as <0.01% or >99.99% in
  place of a false 0% or 100%. A game that just misses a required 95% shows as <95.00%.
- With `--whole`, each exact chance is rounded by itself, so a column needn't add up.
- With `--whole`, under "No program", <1% and >99% also give way to a required chance that's within
  them, as in <0.5% or <99.9%. Against a required 100%, >99% stays.
- With `--whole`, a program's chance is still the nearest, even if that's below the required one: a
  program that's 62.4% sure meets a required 62.3%, and shows as 62%.
- `--whole` with `--exact` is refused before the file is read.
- Times are rounded up to the second, except that the time under "No program" is rounded down. With
  `start`, each "Over by" is a time of day, rounded up to the minute, and midnight is 00:00.
- A prize's table runs from the first call that can win to the last. Its Time column counts only
  the calls, and not the checks of other prizes.
