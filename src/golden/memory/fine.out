Both heads finish in 300 ticks.
  router: 300 steps, 0 waits, done at tick 300
  gluer: 300 steps, 0 waits, done at tick 300

Neither head has to wait.

Chart of steps taken, with router across and gluer up:
  297 |...........................................................oo
  288 |.........................................................ooo.
  279 |.......................................................ooo...
  270 |......................................................oo.....
  261 |....................................................oo.......
  252 |..................................................ooo........
  243 |................................................ooo..........
  234 |..............................................ooo............
  225 |.............................................oo..............
  216 |...........................................oo................
  207 |.........................................ooo.................
  198 |.......................................ooo...................
  189 |.....................................ooo.....................
  180 |....................................oo.......................
  171 |..................................oo.........................
  162 |................................ooo..........................
  153 |..............................ooo............................
  144 |............................ooo..............................
  135 |...........................oo................................
  126 |.........................oo..................................
  117 |.......................ooo...................................
  108 |.....................ooo.....................................
   99 |...................ooo.......................................
   90 |..................oo.........................................
   81 |................oo...........................................
   72 |..............ooo............................................
   63 |............ooo..............................................
   54 |..........ooo................................................
   45 |.........oo..................................................
   36 |.......oo....................................................
   27 |.....ooo.....................................................
   18 |...ooo.......................................................
    9 |.ooo.........................................................
    0 |oo...........................................................
      +-------------------------------------------------------------
       0         50        100       150       200       250       300
  . both heads can finish
  # too close
  + only one head can finish
  X deadlock: neither head can finish
  o the schedule
  W a wait begins
Each mark covers 5 by 9 states, and is the last in this list that applies.
