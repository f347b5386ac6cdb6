# A router and a glue gun work on the same panel. Lengths are in millimeters.
clearance 30
step 50

head router size 160 120 start 0 500
  move x to 300
  move y to 300
  step 25
  move x to 800 continuous "groove"
  step 50
  move y to 600
  move x to 1000

head gluer size 100 100 start 1000 0
  move x to 750
  move y to 250
  step 40
  move x to 350 continuous "bead"
  step 50
  move y to 0
  move x to 0
