#!/bin/sh
# Tests the output and exit codes of the built program, $PROGRAM. It runs in an empty folder.
set -eu
. "$(dirname "$0")/inputs.sh"

# Runs a command, saves what it prints in the files out and err, and checks its exit code.
expect_exit() {
  expected_code=$1
  shift
  code=0
  "$@" > out 2> err || code=$?
  if [ "$code" != "$expected_code" ]; then
    echo "$*: expected exit code $expected_code, but got $code: $(cat err)"
    exit 1
  fi
}

expect_text() {
  grep -qF -- "$2" "$1" || { echo "expected '$2' in $1, but got: $(cat "$1")"; exit 1; }
}

expect_exit 0 "$PROGRAM" "$friday"
expect_text out 'Room: 12 cards, 90 balls'
expect_text out 'Prize: two-lines'
expect_text out 'Program: 6 games in 1:45:00'

# In each of the five tables, "Won by now" never falls and ends at exactly 100%.
awk '
  /^Call / { in_table = 1; last = 0; next }
  in_table && NF == 0 { in_table = 0; tables++; if (shown != "100%") exit 1 }
  in_table { shown = $4; won = shown; gsub(/[<>%]/, "", won); if (won + 0 < last) exit 1; last = won + 0 }
  END { if (tables != 5) exit 1 }
' out

expect_exit 0 "$PROGRAM" --brief "$examples/saturday.txt"
expect_text out 'Program: 6 games in 2:00:00 from 19:30'
expect_text out '      Interval                             20:36'
expect_text out '   6  line, two-lines, house               21:25'

# The most cards, for the longest time.
all_day > all-day
expect_exit 0 "$PROGRAM" --brief all-day
expect_text out 'games in 24:00:00'

# The same whole day, with all of the lines that give it a shape.
{ cat all-day; printf 'start 23:59\ninterval 1h\nonce line\nfinale two-lines, house\n'; } > shaped
expect_exit 0 "$PROGRAM" --brief shaped
expect_text out 'games in 24:00:00 from 23:59'
[ "$(grep -c '^ *Interval ' out)" = 1 ]
[ "$(grep -c '^ *[0-9]*  line  ' out)" = 1 ]
tail -n 1 out | grep -q '[0-9]  two-lines, house  '

sed 's/^time .*/time 5m/' "$friday" > rushed
expect_exit 1 "$PROGRAM" --brief rushed
expect_text out 'No program'

{ echo 'game any-line'; sed '/^game/d' "$friday"; } > tangled
expect_exit 4 "$PROGRAM" --memory 100 tangled
expect_text err 'overlaps too much'

expect_exit 3 sh -c '"$PROGRAM" "$1" > /dev/full' sh "$friday"
expect_text err 'the output is incomplete'

expect_exit 2 "$PROGRAM" missing
expect_text err 'no such file or folder'

expect_exit 0 "$PROGRAM" --help
expect_text out usage
expect_text out --whole
