#!/bin/sh
# Runs the built program, $PROGRAM, with --whole on the most cards, for the longest time.
set -eu
. "$(dirname "$0")/inputs.sh"

all_day > all-day
"$PROGRAM" all-day > usual
"$PROGRAM" --whole all-day > whole

if grep '\.[0-9]*%' whole; then
  echo "those chances aren't whole"
  exit 1
fi

without_chances() {
  sed -E '/sure/!s/[<>]?[0-9.]+%/?/g; s/ +/ /g' "$1"
}

without_chances usual > expected
without_chances whole | diff expected -

# The chances that are impossible or certain are the same ones.
extremes() {
  tr -s ' ' '\n' < "$1" | grep -nxE '0%|100%'
}

extremes usual > expected
extremes whole | diff expected -
