clearance 50
step 10
step 100
head gluer size 100 100 start 0 0
  move x to 400 continuous
  step 25
  step 200
  move y to 400 joined
head router size 100 100 start 900 300
  move x to 100
  step 50
