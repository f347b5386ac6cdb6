clearance 50
step 100
head router size 100 100 start 150 0
  move x to 650
head gluer size 100 100 start 0 0
  move x to 500
