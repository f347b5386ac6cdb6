Both heads finish in 13 ticks.
  gluer: 9 steps, 0 waits, done at tick 9
  router: 9 steps, 1 wait, done at tick 13

Waiting points:
Head    Step    X     Y  Stop at tick  Go at tick  Where
router     0  200  -200             0           4  before move 1 (line 7)

Interlocks:
Head    Step    X     Y  Until step  Its X  Its Y  Where
router     0  200  -200           4    400      0  before move 1 (line 7)

Chart of steps taken, with gluer across and router up:
  9 |. . . . . . . . . o
  8 |. . . . . . . . . o
  7 |. . . . . . . . . o
  6 |. . . . . . . . . o
  5 |. . . . . . . . . o
  4 |. . . . . . . . o .
  3 |. # # # . . . o . .
  2 |. # # # . . o . . .
  1 |. # # # . o . . . .
  0 |W o o o o . . . . .
    +-------------------
     0         5
  . both heads can finish
  # too close
  + only one head can finish
  X deadlock: neither head can finish
  o the schedule
  W a wait begins
