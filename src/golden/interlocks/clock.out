No schedule with interlocks exists on this step grid.

Blocking moves:
  router move 1 "groove" (line 4, continuous) against gluer move 1 (line 7)
  router move 1 "groove" (line 4, continuous) against gluer move 3 (line 11)
  router parked after move 1 "groove" (line 4, continuous) against gluer move 3 (line 11)

Chart of steps taken, with router across and gluer up:
  5 |. . . . . . . . . . .
  4 |. X X X X X X X X # #
  3 |. + + + + + + + + + +
  2 |. + + + + + + + + + +
  1 |# # + + + + + + + + +
  0 |+ + + + + + + + + + +
    +---------------------
     0         5         10
  . both heads can finish
  # too close
  + only one head can finish
  X deadlock: neither head can finish
