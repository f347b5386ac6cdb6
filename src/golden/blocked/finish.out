No schedule exists on this step grid.
The heads are too close where they finish.

Blocking moves:
  router move 1 "home" (line 4) against gluer move 2 "dab" (line 7, continuous)
  router move 1 "home" (line 4) against gluer parked after move 2 "dab" (line 7, continuous)
  router parked after move 1 "home" (line 4) against gluer move 2 "dab" (line 7, continuous)

Chart of steps taken, with router across and gluer up:
  5 |+ + + #
  4 |+ + + X
  3 |+ + + +
  2 |+ + + +
  1 |+ + + +
  0 |+ + + +
    +-------
     0
  . both heads can finish
  # too close
  + only one head can finish
  X deadlock: neither head can finish
