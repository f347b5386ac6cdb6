Both heads finish in 6 ticks.
  router: 5 steps, 0 waits, done at tick 5
  gluer: 5 steps, 1 wait, done at tick 6

Waiting points:
Head   Step  X  Y  Stop at tick  Go at tick  Where
gluer     0  0  0             0           1  before move 1 (line 6)

Interlocks:
Head   Step    X  Y  Until step  Its X  Its Y  Where
gluer     0    0  0           1    250      0  before move 1 (line 6)
gluer     1  100  0           2    350      0  during move 1 (line 6)
gluer     2  200  0           3    450      0  during move 1 (line 6)
gluer     3  300  0           4    550      0  during move 1 (line 6)
gluer     4  400  0           5    650      0  during move 1 (line 6)

Chart of steps taken, with router across and gluer up:
  5 |+ + + # # o
  4 |+ + # # . o
  3 |+ # # . o .
  2 |# # . o . .
  1 |# . o . . .
  0 |W o . . . .
    +-----------
     0         5
  . both heads can finish
  # too close
  + only one head can finish
  X deadlock: neither head can finish
  o the schedule
  W a wait begins
