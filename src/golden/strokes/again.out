Both heads finish in 9 ticks.
  gluer: 8 steps, 1 wait, done at tick 9
  router: 8 steps, 0 waits, done at tick 8

Waiting points:
Head   Step    X  Y  Stop at tick  Go at tick  Where
gluer     4  400  0             4           5  before move 3 (line 6, joined)

Chart of steps taken, with gluer across and router up:
  8 |. . . . . . . o o
  7 |. . . . . . o . .
  6 |. . . . . o # # #
  5 |. . . . o X # # #
  4 |. . . . W X # # #
  3 |. . . o . + + + +
  2 |. . o . . + + + +
  1 |. o . . . + + + +
  0 |o . . . . + + + +
    +-----------------
     0         5
  . both heads can finish
  # too close
  + only one head can finish
  X deadlock: neither head can finish
  o the schedule
  W a wait begins
