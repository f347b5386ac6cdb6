Both heads finish in 4 ticks.
  router: 4 steps, 0 waits, done at tick 4
  gluer: 4 steps, 0 waits, done at tick 4

Neither head has to wait.

No interlocks are needed.

Chart of steps taken, with router across and gluer up:
  4 |. . . . o
  3 |. . . o .
  2 |. . o . .
  1 |. o . . .
  0 |o . . . .
    +---------
     0
  . both heads can finish
  # too close
  + only one head can finish
  X deadlock: neither head can finish
  o the schedule
  W a wait begins
