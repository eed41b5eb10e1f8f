# A Friday night with a dozen 90-ball tickets. Each row lists its numbers, without the blanks.

pace 12s     # to sign and show one number
check 45s    # to check a win and give its prize
gap 2m       # between games
time 1h45m
chance 95%   # of finishing on time

game line, two-lines, house
game corners
game letter T

pattern letter T
  x x x x x
  . . x . .
  . . x . .

card Morag
   4 10 27 57 67
   5 11 33 42 69
   8 12 59 74 88

card Hamish
  23 32 49 66 84
   6 12 26 69 71
   7 29 36 57 79

card Aileen
   6 11 50 60 70
  14 35 45 57 89
   7 19 25 63 79

card Callum
  10 31 41 50 81
   4 20 43 59 76
  23 37 65 78 89

card Senga
  13 21 38 45 81
  16 46 58 64 83
   6 24 48 75 84

card Rab
  14 34 43 53 63
   5 18 24 77 83
   9 36 45 78 90

card Isla
   3 39 43 65 81
   6 11 45 75 88
   7 13 20 54 90

card Wullie
   8 32 53 62 80
  11 22 43 69 87
  19 45 56 72 90

card Fiona
   6 23 30 63 76
   7 11 41 58 81
   9 16 48 67 86

card Tam
   2 22 33 77 85
  25 41 65 78 89
   4 17 56 68 79

card Shona
   4 12 29 31 80
  15 45 52 63 85
  34 47 59 79 86

card Iqbal
   1 28 51 61 87
  10 35 59 62 70
   4 29 39 47 69
