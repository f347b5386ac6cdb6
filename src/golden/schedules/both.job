clearance 10
step 100
head router size 100 100 start 300 200
  move x to 200 continuous
  move y to 400
  move x to 300
  move y to 100
  move x to 0
head gluer size 100 100 start 0 200
  move x to 500
  move y to 100
  move x to 300 continuous
  move y to 400
