clearance 50
step 100
head router size 100 100 start 0 300
  move x to 600
head gluer size 100 100 start 300 0
  move y to 600
