# Reviews

## 2027-01-08, of 0cc0491
**No bug found.**

### What I tried
- 6,000 random files, against a separate model that looks at every draw. They had up to 12 cards and
  11 balls, free squares, identical cards, drawn patterns, repeated games, `once`, `finale`,
  `interval` and `start`, in each notation. Every report (apart from its spacing) and exit code
  matched. So did the 22 given cases.
- About 110 odd settings, cards, patterns, encodings and options, examples/saturday.txt cut short at
  every byte, a link, a pipe, and a report piped back in. Nothing panicked.
- 38 deals of a dozen 90-ball tickets, 8 of them as two full strips: at most 3.2 s and 272 MB.
  examples/friday.txt for 24h: 6 s. Also 30-, 75- and 80-ball cards, cards of 90 squares, and
  2,000 `once` lines.

### For the owner to decide
Each of these follows README.md or NOTES.md, but could hurt a host.
1. **A top row beside `card` can still be lost with no warning.** It's refused only if the name
   *ends* in it. Write every card in examples/friday.txt with its top row as in
   `card 4 10 27 57 67 Morag`, or `card #1 4 10 27 57 67`, and they're all read as two-row cards.
   The report still says `Room: 12 cards, 90 balls`, but a house takes 68.3 calls on average in
   place of 75.2. Should the report give the cards' size too?
2. **A `#` in a pattern's name drops the rest of the game.** With `pattern Special #1`, the line
   `game Special #1, house` is played and timed as `Special` alone, since `#` starts a comment. The
   only sign is that the report has no house.
3. **A `once` line can be left out without being named.** With `balls 3`, one card `1`, `pace 10s`,
   `time 30s`, `chance 100%`, `once house` and `finale house`, there's one game and no "No time for".
   That's the rule for a line with the same prizes as a game in the program.
4. **With `--whole`, an offered program can look short.** In that room, with just `game house`,
   `time 10s` and `chance 33.3%`, it shows `33%` above `Over by (33.3% sure)`. With `time 20s` and
   `chance 66.67%` it shows `<66.67%`, though the ticket asks for no decimal point. NOTES.md already
   asks about that one.

### Limits that the owner has already accepted
- On 75-ball cards, `line` worked for 6 deals of 6 with nine cards, but only 3 of 6 with ten. A dozen
  were refused for any block of four, six or nine squares. Each refusal came within 18 s.
- examples/friday.txt with `pace 1s` and `time 24h` was still running when I stopped it at 280 s.
