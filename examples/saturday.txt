# An evening with a start, a special game, an interval and a finale, on three 90-ball tickets.

pace 12s
check 45s
gap 2m
time 2h
chance 95%
start 19:30
interval 15m   # for tea, in place of one gap

game corners
game line
once letter T                   # takes its turn, and then drops out
finale line, two-lines, house   # always played, and last

pattern letter T
  x x x x x
  . . x . .
  . . x . .

card Morag
   4 10 27 57 67
   5 11 33 42 69
   8 12 59 74 88

card Hamish
  23 32 49 66 84
   6 12 26 69 71
   7 29 36 57 79

card Aileen
   6 11 50 60 70
  14 35 45 57 89
   7 19 25 63 79
