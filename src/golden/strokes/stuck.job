clearance 50
step 100
head gluer size 100 100 start -200 0
  move x to 300 continuous
  move y to 150 joined
  move x to -200 joined "seam"
head router size 100 100 start 100 150
  step 25
  move y to 0
