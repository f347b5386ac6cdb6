Both heads finish in 8 ticks.
  gluer: 6 steps, 1 wait, done at tick 8
  router: 8 steps, 0 waits, done at tick 8

Waiting points:
Head   Step  X  Y  Stop at tick  Go at tick  Where
gluer     0  0  0             0           2  before move 1 (line 5, continuous)

Chart of steps taken, with gluer across and router up:
  8 |. . . . . . o
  7 |. . . . . o .
  6 |. . . . o # #
  5 |. . . o X # #
  4 |. . o X X # #
  3 |. o + + + + +
  2 |o + + + + + +
  1 |o + + + + + +
  0 |W + + + + + +
    +-------------
     0         5
  . both heads can finish
  # too close
  + only one head can finish
  X deadlock: neither head can finish
  o the schedule
  W a wait begins
