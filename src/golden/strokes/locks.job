clearance 50
step 100
head gluer size 100 100 start 0 0
  move x to 600 continuous
  move y to 300 joined
head router size 100 100 start 200 -200
  move y to 700
