clearance 50
step 100
head router size 100 100 start 0 0
  move x to 400 continuous
head gluer size 100 100 start 400 150
  move x to 0 continuous
