No schedule exists on this step grid.
The heads are too close where they start.

Blocking moves:
  router parked at its start against gluer move 1 "clear off" (line 5)

Chart of steps taken, with router across and gluer up:
  3 |.
  2 |.
  1 |.
  0 |#
    +-
     0
  . both heads can finish
  # too close
  + only one head can finish
  X deadlock: neither head can finish
