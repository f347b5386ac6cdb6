Both heads finish in 14 ticks.
  router: 10 steps, 1 wait, done at tick 12
  gluer: 11 steps, 2 waits, done at tick 14

Waiting points:
Head    Step    X    Y  Stop at tick  Go at tick  Where
gluer      0    0  200             0           2  before move 1 (line 10)
router     4  300  400             4           6  before move 4 (line 7)
gluer      6  500  100             8           9  before move 3 (line 12, continuous)

Chart of steps taken, with router across and gluer up:
  11 |+ + # # # # . . . . o
  10 |# # # # # # # . . . o
   9 |# # # X X # # # # . o
   8 |# # X X X X # # # o .
   7 |# X X X X X # # o . .
   6 |. . . . . . W o . . .
   5 |. . . . . o . . . . .
   4 |# . . . o # # # . . .
   3 |# # # . o # # # # . .
   2 |# # # . W # # # # # .
   1 |X # # o . X X X # # #
   0 |W o o . . X X X X # #
     +---------------------
      0         5         10
  . both heads can finish
  # too close
  + only one head can finish
  X deadlock: neither head can finish
  o the schedule
  W a wait begins
