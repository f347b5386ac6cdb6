# Saved on Windows.
clearance 2.5
step 12.5
head a size 20 20 start -50.25 0.125
  move x to 49.75 continuous "cut #1"  # the long one
head 龍門銑床 size 20 20 start -0.25 -50
  move y to -20
  move y to 50 "bead #2"
