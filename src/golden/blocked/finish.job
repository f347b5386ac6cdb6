clearance 50
step 100
head router size 100 100 start 0 0
  move x to 300 "home"
head gluer size 100 100 start 900 0
  move x to 600
  move x to 440 continuous "dab"
