Both heads finish in 16 ticks.
  gluer: 8 steps, 1 wait, done at tick 16
  router: 16 steps, 0 waits, done at tick 16

Waiting points:
Head   Step  X  Y  Stop at tick  Go at tick  Where
gluer     0  0  0             0           8  before move 1 (line 4, continuous)

Chart of steps taken, with gluer across and router up:
  16 |. . . . . . . . o
  15 |. . . . . . . o .
  14 |. . . . . . o . .
  13 |. . . . . o . . .
  12 |. . . . o X # # #
  11 |. . . o X X # # #
  10 |. . o X X X # # #
   9 |. o X X X X # # #
   8 |o X X X X X # # #
   7 |o + + + + + + + +
   6 |o + + + + + + + +
   5 |o + + + + + + + +
   4 |o + + + + + + + +
   3 |o + + + + + + + +
   2 |o + + + + + + + +
   1 |o + + + + + + + +
   0 |W + + + + + + + +
     +-----------------
      0         5
  . both heads can finish
  # too close
  + only one head can finish
  X deadlock: neither head can finish
  o the schedule
  W a wait begins
