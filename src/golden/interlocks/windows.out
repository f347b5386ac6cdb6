Both heads finish in 13 ticks.
  a: 8 steps, 0 waits, done at tick 8
  龍門銑床: 9 steps, 1 wait, done at tick 13

Waiting points:
Head      Step      X    Y  Stop at tick  Go at tick  Where
龍門銑床     2  -0.25  -30             2           6  during move 1 (line 7)

Interlocks:
Head      Step      X    Y  Until step  Its X  Its Y  Where
龍門銑床     2  -0.25  -30           6  24.75  0.125  during move 1 (line 7)

Chart of steps taken, with a across and 龍門銑床 up:
  9 |. . . . . . . . o
  8 |. . . . . . . . o
  7 |. . . . . . . . o
  6 |. X X # # # . . o
  5 |. X X # # # . . o
  4 |. X X # # # . . o
  3 |. X X # # # . o .
  2 |. . W o o o o . .
  1 |. o . . . . . . .
  0 |o . . . . . . . .
    +-----------------
     0         5
  . both heads can finish
  # too close
  + only one head can finish
  X deadlock: neither head can finish
  o the schedule
  W a wait begins
