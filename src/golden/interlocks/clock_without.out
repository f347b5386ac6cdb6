Both heads finish in 10 ticks.
  router: 10 steps, 0 waits, done at tick 10
  gluer: 5 steps, 1 wait, done at tick 7

Waiting points:
Head   Step  X     Y  Stop at tick  Go at tick  Where
gluer     0  0  -200             0           2  before move 1 (line 7)

Chart of steps taken, with router across and gluer up:
  5 |. . . . . . . o o o o
  4 |. . . . . . o . X # #
  3 |. . . . . o . + + + +
  2 |. . . . o . + + + + +
  1 |# # . o . + + + + + +
  0 |W o o . + + + + + + +
    +---------------------
     0         5         10
  . both heads can finish
  # too close
  + only one head can finish
  X deadlock: neither head can finish
  o the schedule
  W a wait begins
