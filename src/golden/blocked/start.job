clearance 50
step 100
head router size 100 100 start 0 0
head gluer size 100 100 start 149.999 0
  move x to 400 "clear off"
