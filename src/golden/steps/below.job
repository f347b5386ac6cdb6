clearance 50
step 100
head gluer size 100 100 start 0 0
move x to 400 continuous
move y to 400 joined
head router size 100 100 start 900 300
step 50
move x to 100
