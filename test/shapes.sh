#!/bin/sh
# Runs the built program, $PROGRAM, on a dozen tickets with "any five numbers", which has 3,003 shapes.
set -eu
. "$(dirname "$0")/inputs.sh"

any_squares 'any five' 5 > pattern

# The refusal doesn't wait for the games above it, though any-line takes a long time to count.
{ cat "$friday" pattern; printf 'game any-line\ngame any five\n'; } > used
code=0
timeout 10 "$PROGRAM" used > out 2> err || code=$?
if [ "$code" != 4 ] || [ -s out ] || ! grep -q '"any five".* 6500.* 3003 times 12' err; then
  echo "expected a prompt refusal, but got exit code $code: $(cat out err)"
  exit 1
fi

# It changes nothing if no game uses it.
"$PROGRAM" "$friday" > expected
cat "$friday" pattern | "$PROGRAM" | diff expected -
