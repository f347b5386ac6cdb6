clearance 50
step 100
head router size 100 100 start 0 0
  move x to 1000 continuous "groove"
head gluer size 100 100 start 0 -200
  step 200
  move y to 200
  step 1000
  move x to 1000
  step 200
  move y to -200
