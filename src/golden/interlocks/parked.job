clearance 50
head router size 100 100 start 0 0
head gluer size 100 100 start 130 140
