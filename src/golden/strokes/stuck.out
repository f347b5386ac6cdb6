No schedule exists on this step grid.

Blocking moves:
  gluer move 1 (line 4, continuous) against router move 1 (line 9)
  gluer move 1 (line 4, continuous) against router parked after move 1 (line 9)
  gluer move 3 "seam" (line 6, joined) against router move 1 (line 9)

Chart of steps taken, with gluer across and router up:
  6 |+ X # # # . . . . . . . .
  5 |+ X # # # . . X # # # . .
  4 |+ X # # # . X X # # # . .
  3 |+ X # # # X X X # # # . .
  2 |+ X # # # X X X # # # . .
  1 |+ X # # # X X X # # # . .
  0 |+ X X X X X X X # # # . .
    +-------------------------
     0         5         10
  . both heads can finish
  # too close
  + only one head can finish
  X deadlock: neither head can finish
