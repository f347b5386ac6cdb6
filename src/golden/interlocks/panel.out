Both heads finish in 53 ticks.
  router: 40 steps, 1 wait, done at tick 53
  gluer: 32 steps, 0 waits, done at tick 32

Waiting points:
Head    Step    X    Y  Stop at tick  Go at tick  Where
router     8  300  400             8          21  during move 2 (line 7)

Interlocks:
Head    Step    X    Y  Until step  Its X  Its Y  Where
router     8  300  400          21    350    200  during move 2 (line 7)
router     9  300  350          22    350    150  during move 2 (line 7)

Chart of steps taken, with router across and gluer up:
  32 |...................oooooooooooooooooooooo
  31 |..................o......................
  30 |.................o.......................
  29 |................o........................
  28 |...............o.........................
  27 |..............o..........................
  26 |.............o...........................
  25 |............o............................
  24 |...........o.............................
  23 |..........o..............................
  22 |.........o...............................
  21 |........o.#########......................
  20 |........o##########......................
  19 |........o###########.....................
  18 |........o#############...................
  17 |........oXX#############.................
  16 |........oXXXX############................
  15 |........oXXXXX#############..............
  14 |........oXXXXXXX############.............
  13 |........oXXXXXXXX#############...........
  12 |........oXXXXXXXXXX#############.........
  11 |........oXXXXXXXXXXXX###########.........
  10 |........oXXXXXXXXXXXXX##########.........
   9 |........oXXXXXXXXXXXXX#########..........
   8 |........W................................
   7 |.......o.................................
   6 |......o..................................
   5 |.....o...................................
   4 |....o....................................
   3 |...o.....................................
   2 |..o......................................
   1 |.o.......................................
   0 |o........................................
     +-----------------------------------------
      0         10        20        30        40
  . both heads can finish
  # too close
  + only one head can finish
  X deadlock: neither head can finish
  o the schedule
  W a wait begins
