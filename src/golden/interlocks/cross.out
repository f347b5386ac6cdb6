Both heads finish in 10 ticks.
  router: 6 steps, 0 waits, done at tick 6
  gluer: 6 steps, 1 wait, done at tick 10

Waiting points:
Head   Step    X    Y  Stop at tick  Go at tick  Where
gluer     1  300  100             1           5  during move 1 (line 6)

Interlocks:
Head   Step    X    Y  Until step  Its X  Its Y  Where
gluer     1  300  100           5    500    300  during move 1 (line 6)

Chart of steps taken, with router across and gluer up:
  6 |. . . . . . o
  5 |. . . . . . o
  4 |. . # # # . o
  3 |. . # # # . o
  2 |. . # # # . o
  1 |. W o o o o .
  0 |o . . . . . .
    +-------------
     0         5
  . both heads can finish
  # too close
  + only one head can finish
  X deadlock: neither head can finish
  o the schedule
  W a wait begins
