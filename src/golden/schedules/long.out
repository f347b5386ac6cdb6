Both heads finish in 1,100 ticks.
  router: 1,100 steps, 0 waits, done at tick 1,100
  gluer: 44 steps, 1 wait, done at tick 255

Waiting points:
Head   Step    X    Y  Stop at tick  Go at tick  Where
gluer    16  120  160            16         227  before move 2 "bead" (line 8, continuous)

Chart of steps taken, with router across and gluer up:
  44 |...............oooooooooooooooooooooooooooooooooooooooooooooooooooooo
  42 |...............o.....................................................
  40 |###############o.....................................................
  38 |###############o.....................................................
  36 |###############o.....................................................
  34 |###############o.....................................................
  32 |###############o.....................................................
  30 |###############o.....................................................
  28 |##############oo.....................................................
  26 |##############o......................................................
  24 |##############o......................................................
  22 |##############o......................................................
  20 |##############o......................................................
  18 |XXXXXXXXXXXXXXo......................................................
  16 |XWooooooooooooo......................................................
  14 |o....................................................................
  12 |o....................................................................
  10 |o....................................................................
   8 |o....................................................................
   6 |o....................................................................
   4 |o....................................................................
   2 |o....................................................................
   0 |o....................................................................
     +---------------------------------------------------------------------
      0         160       320       480       640       800       960
  . both heads can finish
  # too close
  + only one head can finish
  X deadlock: neither head can finish
  o the schedule
  W a wait begins
Each mark covers 16 by 2 states, and is the last in this list that applies.
