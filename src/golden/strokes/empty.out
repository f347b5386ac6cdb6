Both heads finish in 8 ticks.
  router: 8 steps, 0 waits, done at tick 8
  gluer: 6 steps, 1 wait, done at tick 8

Waiting points:
Head   Step  X  Y  Stop at tick  Go at tick  Where
gluer     0  0  0             0           2  before move 2 (line 7, joined)

Chart of steps taken, with router across and gluer up:
  6 |+ + + + # # # . o
  5 |+ + + + # # # o .
  4 |+ + + + X X o . .
  3 |+ + + + X o . . .
  2 |+ + + + o . . . .
  1 |+ + + o . . . . .
  0 |W o o . . . . . .
    +-----------------
     0         5
  . both heads can finish
  # too close
  + only one head can finish
  X deadlock: neither head can finish
  o the schedule
  W a wait begins
