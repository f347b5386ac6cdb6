Both heads finish in 14 ticks.
  router: 10 steps, 0 waits, done at tick 10
  gluer: 4 steps, 1 wait, done at tick 14

Waiting points:
Head   Step    X     Y  Stop at tick  Go at tick  Where
gluer     0  800  -200             0          10  before move 1 (line 6)

Interlocks:
Head   Step    X     Y  Until step  Its X  Its Y  Where
gluer     0  800  -200          10   1000      0  before move 1 (line 6)

Chart of steps taken, with router across and gluer up:
  4 |. . . . . . . . . . o
  3 |. X X X X X X # # # o
  2 |. X X X X X X # # # o
  1 |. X X X X X X # # # o
  0 |W o o o o o o o o o o
    +---------------------
     0         5         10
  . both heads can finish
  # too close
  + only one head can finish
  X deadlock: neither head can finish
  o the schedule
  W a wait begins
