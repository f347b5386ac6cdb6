clearance 50
step 100
head gluer size 100 100 start 0 0
move x to 400 continuous
move y to 400 joined
step 50
head router size 100 100 start 900 300
move x to 100
