# Makes the inputs for the scripts in test/ and slow/, which include this file. It isn't a test.
examples=$(dirname "$0")/../examples
friday=$examples/friday.txt

# Prints Friday's file with the longest time that's allowed.
all_day() {
  sed 's/^time .*/time 24h/' "$friday"
}

# any_squares NAME SQUARES [LIMIT]
# Prints a pattern with a shape for each way to choose that many of a ticket's 15 squares, or with
# just the first LIMIT of those shapes.
any_squares() {
  awk -v name="$1" -v wanted="$2" -v limit="${3:-32768}" 'BEGIN {
    print "pattern " name
    for (squares = 0; squares < 32768 && drawn < limit; squares++) {
      shape = ""
      for (at = 0; at < 15; at++) shape = shape (int(squares / 2 ^ at) % 2 ? "x" : ".") (at % 5 == 4 ? "\n" : "")
      if (gsub(/x/, "x", shape) == wanted) printf "%s%s", (drawn++ ? "or\n" : ""), shape
    }
  }'
}
