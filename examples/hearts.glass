// Five hearts, each with one lead down its middle. Without the cut, their lobes are sliced off.
radius 120
repeat 5 mirrored
background #f4e9c8

polygon #d83a56  0,0 78@28 via 98@15 76@0
cut 0,60
