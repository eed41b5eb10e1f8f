# Notes

## Open questions about the spec
- **Which bingo?** The club is in Glasgow, so the default is 90 balls. Cards may be any grid, so
  75-ball cards work too.
- **What makes one program better than another?** The spec only asks for one that fits. The host's
  games take turns in the order listed, until none fits.
- **Is a prize shared if one player holds both winning cards?** It's counted as shared, since the
  host enters cards and not players.

## Rules that must always hold
1. The odds are exact for our own cards. Cards that share numbers are never treated as independent.
2. The chance that someone has won never falls as calls go on, and reaches exactly one.
3. A prize is shared only when two or more cards win on the same call. One card that finishes two
   lines at once is one winner.
4. I'm offered a program only if it meets my required chance of finishing on time.
5. I'm never told that nothing fits when one of my games does, and no room is left for another.
6. Rounding never makes a thing look certain or impossible when it isn't.
7. A card or a setting that can't be right is refused, and never guessed at.
