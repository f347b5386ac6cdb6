clearance 10
step 1
head router size 100 100 start 0 300
  move x to 1100 "slot"
head gluer size 100 100 start 120 0
  step 10
  move y to 160
  move y to 440 continuous "bead"
