// Six petals, each with a deep notch. The wedge runs from the middle of a petal to the gap beside it.
radius 160
repeat 6 mirrored
background #f4e9c8

// The border is two tiles to a wedge. The first merges with its reflection, and so does the second.
polygon #2a5db0  142@0 via 142@7.5 142@15 170@15 170@0
polygon #7fb8e0  142@15 via 142@22 142@30 170@30 170@15

polygon #3f9a58  40@30 via 105@22 142@30                      // A leaf.
polygon #d83a56  0,0 96@0 via 120@7 116@17 via 88@25 50@30    // A petal.
polygon #f7a8b0  0,0 68@0 via 50@15 24@30
polygon #f6c026  0,0 26@0 via 26@15 26@30
