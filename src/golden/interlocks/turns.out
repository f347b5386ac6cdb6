Both heads finish in 19 ticks.
  router: 17 steps, 0 waits, done at tick 17
  gluer: 19 steps, 0 waits, done at tick 19

Neither head has to wait.

Interlocks:
Head    Step    X    Y  Until step  Its X  Its Y  Where
router    12  400  800           4    600    600  during move 3 (line 6)
gluer     17  500    0           5    300    200  during move 4 (line 11)

Chart of steps taken, with router across and gluer up:
  19 |+ + # # # . . . . . . . . . . . . o
  18 |+ + X # # . . . . . . . . . . . . o
  17 |. . . . . . . . . . . . . . . . . o
  16 |. . . . . . . . . . . . . . . . o .
  15 |. . . . . . . . . . . . . . . o . .
  14 |. . . . . . . . . . . . . . o . . .
  13 |. . . . . . . . . . . . . o . . . .
  12 |. . . . . . . . . . . . o . . . . .
  11 |. . . . . . . . . . . o . . . . . .
  10 |. . . . . . . . . . o . . . . . . .
   9 |. . . . . . . . . o . . . . . . . .
   8 |. . . . . . . . o . . . . . . . . .
   7 |. . . . . . . o . . . . . . . . . .
   6 |. . . . . . o . . . . . . . . . . .
   5 |. . . . . o . . . . . . . . . . . .
   4 |. . . . o . . . . . . . . . . . . .
   3 |. . . o . . . . . . . . . # # # . .
   2 |. . o . . . . . . . . . . # # # . .
   1 |. o . . . . . . . . . . . # # # . .
   0 |o . . . . . . . . . . . . . . . . .
     +-----------------------------------
      0         5         10        15
  . both heads can finish
  # too close
  + only one head can finish
  X deadlock: neither head can finish
  o the schedule
  W a wait begins
