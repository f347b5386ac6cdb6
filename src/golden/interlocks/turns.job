clearance 50
step 100
head router size 100 100 start 0 0
  move x to 300
  move y to 800
  move x to 900
head gluer size 100 100 start 600 1000
  move y to 500
  move x to 900
  move y to 0
  move x to 300
