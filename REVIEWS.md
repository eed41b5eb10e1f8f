# Reviews

## 2027-01-08, of 0cc0491
**No bug found.**

### What I tried
- 6,000 random files, against a separate model that looks at every draw. They had up to 12 cards and
  11 balls, free squares, identical cards, drawn patterns, repeated games, `once`, `finale`,
  `interval` and `start`, in each notation. Every report (apart from its spacing) and exit code
  matched. So did the 22 given cases.
- About 110 odd settings, cards, patterns, encodings and options, examples/saturday.txt cut short at
  every byte, a link, a pipe, and a report piped back in. Nothing panicked.
- 38 deals of a dozen 90-ball tickets, 8 of them as two full strips: at most 3.2 s and 272 MB.
  examples/friday.txt for 24h: 6 s. Also 30-, 75- and 80-ball cards, cards of 90 squares, and
  2,000 `once` lines.

### For the owner to decide
Each of these follows README.md or NOTES.md, but could hurt a host.
1. **A top row beside `card` can still be lost with no warning.** It's refused only if the name
   *ends* in it. Write every card in examples/friday.txt with its top row as in
   `card 4 10 27 57 67 Morag`, or `card #1 4 10 27 57 67`, and they're all read as two-row cards.
   The report still says `Room: 12 cards, 90 balls`, but a house takes 68.3 calls on average in
   place of 75.2. Should the report give the cards' size too?
2. **A `#` in a pattern's name drops the rest of the game.** With `pattern Special #1`, the line
   `game Special #1, house` is played and timed as `Special` alone, since `#` starts a comment. The
   only sign is that the report has no house.
3. **A `once` line can be left out without being named.** With `balls 3`, one card `1`, `pace 10s`,
   `time 30s`, `chance 100%`, `once house` and `finale house`, there's one game and no "No time for".
   That's the rule for a line with the same prizes as a game in the program.
4. **With `--whole`, an offered program can look short.** In that room, with just `game house`,
   `time 10s` and `chance 33.3%`, it shows `33%` above `Over by (33.3% sure)`. With `time 20s` and
   `chance 66.67%` it shows `<66.67%`, though the ticket asks for no decimal point. NOTES.md already
   asks about that one.

### Limits that the owner has already accepted
- On 75-ball cards, `line` worked for 6 deals of 6 with nine cards, but only 3 of 6 with ten. A dozen
  were refused for any block of four, six or nine squares. Each refusal came within 18 s.
- examples/friday.txt with `pace 1s` and `time 24h` was still running when I stopped it at 280 s.

## 2027-01-08, of 83b0d06
**Two bugs found, both rare.** Neither is in the odds or in how a program is arranged.

### Bugs, worst first
1. **A comment can swallow the next line, and the finale is lost with no warning.**
   - Input: examples/saturday.txt, with the line feed after `and then drops out` replaced by a lone
     carriage return, or by U+2028, Unicode's line separator. Pasted text can have either, and an
     editor that shows it as a line break shows an unchanged file.

         sed -z 's/drops out\n/drops out\r/' examples/saturday.txt | tmp/main --brief

   - Right answer: the report in README.md, which ends with `line, two-lines, house`, or else exit 2.
     Every program ends with the finale (NOTES.md, rule 10), and a doubtful file is refused (rule 7).
     The same break after `game corners`, which has no comment, is refused.
   - What it did: exit 0, and six games that end with `corners`. The finale isn't named anywhere.
2. **`--help` exits with 101 if its output can't be written.** This is unlikely to hurt anyone.
   - Input: `tmp/main --help > /dev/full`
   - Right answer: exit 3, which README.md gives for "The output couldn't be written", and which a
     report gets.
   - What it did: printed `The program couldn't write its standard output.`, with exit 101.

### For the owner to decide
1. **A ticket's blanks, typed as `*`, give wrong odds for `corners`.** README.md says to leave blanks
   out. But a host who types `-` for one is told that it `isn't a number from 1 to 90, or * for a free
   square`, and may well try `*`. Take examples/saturday.txt's cards with nine columns, as in
   `4 10 27 * * 57 67 * *`, and its pace, check, gap, time and chance, with just `game corners`. A
   blank corner counts as free, so 8 games are offered as 98.71% sure. With the real corners, those 8
   are 57.93% sure. Should that message say to leave blanks out?
2. **Planning a count can take far more than README.md's "few hundred MB".** These patterns have a
   drawn shape for each choice of squares, so it takes a script to write them. They were played on
   examples/friday.txt's cards, with `--memory 100`. Should a pattern's shapes have a limit?

   | Pattern | Shapes | What happened |
   |-|-|-|
   | any three numbers | 455 | refused after 38 s and 468 MB |
   | any four | 1,365 | refused after 348 s and 2,831 MB |
   | any five (housie's "early five") | 3,003 | at 18,697 MB when I stopped it at 400 s |

3. **Copies of a card can get a room refused,** though they change only how often a prize is shared.
   `any-line` on the first eight cards of examples/friday.txt takes 3 s and 208 MB. With four more
   copies of Hamish's card, it's refused as overlapping too much for 4,000 MB.
4. **README.md gives no limit for `two-lines` on 75-ball cards.** It worked for 4 deals of 4 with
   seven cards (at most 32 s), and for none of 5 with eight.

### What I tried
The last review's model had at most 11 balls, so I began with full bags.
- 500 random evenings on one to four 75-, 80- or 90-ball cards, against a separate model that uses
  inclusion and exclusion. They had up to 23 games, with `once`, `finale`, `interval` and `start`, in
  each notation. Every figure, bar, program and exit code matched. For the four with no program, I
  compared only the odds and the exit code.
- 600 deals of a dozen 90-ball tickets, with `line`, `two-lines`, `house` and `corners`. None was
  refused, and the worst took 6.7 s and 475 MB, with four running at once.
- `--memory` from 50 to 4,000 on a count that's too large. It stayed within each.
- A whole strip as one card, cards of 90 rows, and 75-ball patterns such as a frame or a stamp.
- 45 spellings of times and chances, and patterns named like keywords or with wide characters.
- Closed input and output, a limit on file size, slow and non-blocking pipes, one core, another
  locale and time zone, and a file given twice.
