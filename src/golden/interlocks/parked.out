Both heads finish in 0 ticks.
  router: 0 steps, 0 waits, done at tick 0
  gluer: 0 steps, 0 waits, done at tick 0

Neither head has to wait.

No interlocks are needed.

Chart of steps taken, with router across and gluer up:
  0 |o
    +-
     0
  . both heads can finish
  # too close
  + only one head can finish
  X deadlock: neither head can finish
  o the schedule
  W a wait begins
