clearance 50
step 100
head gluer size 100 100 start 0 0
step 25
step 100

# The router works alone.
head router size 100 100 start 900 300
move x to 100
