#!/bin/sh
# Measures the memory that the built program, $PROGRAM, takes to plan a prize that's just within the
# limit: 541 shapes of eleven squares, on a dozen tickets. It takes a few minutes, and needs GNU time.
set -eu
. "$(dirname "$0")/../test/inputs.sh"
folder=$(mktemp -d)
trap 'rm -r "$folder"' EXIT

{ sed '/^game/d' "$friday"; echo 'game eleven'; any_squares eleven 11 541; } > "$folder/evening"

env time -f %M "$PROGRAM" --memory 100 "$folder/evening" 2> "$folder/err" || true
grep 'overlaps too much' "$folder/err"
megabytes=$(($(tail -n 1 "$folder/err") / 1000))
echo "It took $megabytes MB."
[ "$megabytes" -le 300 ]
