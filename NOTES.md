# Notes

## Open questions about the spec
- **Which bingo?** The club is in Glasgow, so the default is 90 balls. Cards may be any grid, so
  75-ball cards work too.
- **What if an exact count is out of reach?** The spec asks for exact odds on a dozen cards and
  doesn't limit the patterns, but the work can grow tenfold with each card, as it does for any line on
  75-ball cards. Such a prize is refused, with no report, and is never estimated.
- **What makes one program better than another?** The spec only asks for one that fits. The host's
  games take turns in the order listed, until none fits.
- **Is a prize shared if one player holds both winning cards?** It's counted as shared, since the
  host enters cards and not players.
- **Should a game's prizes be allowed in any order?** `game corners, line, house` is refused, since a
  line can come before the corners. Allowing it needs a rule for a line that's finished early: is it
  paid at once, or only after the corners?
- **Should the report say what it read?** It doesn't give the number of balls or cards. So 75-ball
  cards with no `balls 75` get the odds for 90 balls, and nothing shows it.
- **Should a program's length be capped?** It isn't, and twice the games take about eight times as
  long to arrange. A real evening takes seconds, but `pace 1s` with `time 24h` could take hours.

## Rules that must always hold
1. The odds are exact for our own cards. Cards that share numbers are never treated as independent.
2. The chance that someone has won never falls as calls go on, and reaches exactly one.
3. A prize is shared only when two or more cards win on the same call. One card that finishes two
   lines at once is one winner.
4. I'm offered a program only if it meets my required chance of finishing on time.
5. I'm never told that nothing fits when one of my games does, and a program has no room for one more.
6. Rounding never makes a thing look certain or impossible when it isn't, or makes a chance of
   finishing on time look like enough when it isn't.
7. A card or a setting that can't be right is refused, and never guessed at.

## Other rules
- Every game uses all of the cards and a full bag of balls, and every win is claimed on its call.
- An evening that ends exactly when the time runs out is on time, and a chance that's exactly the
  required one is enough.
- A game's prizes have to be listed so that none can be won before the one ahead of it. Each prize
  gets its own check, even if two are won on the same call. A shared prize gets just one.
- A game that's listed twice gets two turns in each round. Under "No time for" and "No program" it's
  named once, where it was first listed. Two games are the same if they list the same prizes in the
  same order.
- All cards are the same size, and no number is on a card twice. Two cards may be identical.
- A card's name is only a label for the host. It's refused if it ends in a whole row of two or more
  squares, since that's likely to be the card's top row.
- Keywords and patterns' names are case-sensitive.
- On a 90-ball ticket, a drawn pattern's columns are each row's first to fifth numbers.
- Only square cards have diagonals.
- A pattern that needs no calls, such as a free square alone, is refused.
- A time has to be in whole milliseconds, but any part of a microsecond is dropped first.
- The required chance is from 0.01% to 100%, with at most two decimal places.
- Percentages are rounded to the nearest 0.01%, but show as <0.01% or >99.99% in place of a false 0%
  or 100%. A game that just misses a required 95% shows as <95.00%.
- Times are rounded up to the second, except that the time in which no game fits is rounded down.
- A prize's table runs from the first call that can win to the last. Its Time column counts only
  the calls, and not the checks of earlier prizes.
