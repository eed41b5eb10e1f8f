#!/bin/sh
# Measures the memory that the built program, $PROGRAM, takes to plan a prize that's just within the
# limit: 541 shapes of eleven squares, on a dozen tickets. It takes a few minutes, and needs GNU time.
set -eu
folder=$(mktemp -d)
trap 'rm -r "$folder"' EXIT

sed '/^game/d' "$(dirname "$0")/../examples/friday.txt" > "$folder/evening"
awk 'BEGIN {
  print "game eleven\npattern eleven"
  for (squares = 0; drawn < 541; squares++) {
    shape = ""
    for (at = 0; at < 15; at++) shape = shape (int(squares / 2 ^ at) % 2 ? "x" : ".") (at % 5 == 4 ? "\n" : "")
    if (gsub(/x/, "x", shape) == 11) printf "%s%s", (drawn++ ? "or\n" : ""), shape
  }
}' >> "$folder/evening"

env time -f %M "$PROGRAM" --memory 100 "$folder/evening" 2> "$folder/err" || true
grep 'overlaps too much' "$folder/err"
megabytes=$(($(tail -n 1 "$folder/err") / 1000))
echo "It took $megabytes MB."
[ "$megabytes" -le 300 ]
