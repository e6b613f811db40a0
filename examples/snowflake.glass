// A snowflake that's drawn as one piece, with a thin waist in each arm.
radius 180
repeat 6 mirrored
background #1f4e9c

polygon #9cc7ee  162@0 via 162@15 162@30 200@30 200@0
polygon #f2f8ff  0,0 0,150 12,132 5,112 30,128 36,114 7,92 2,74 16,58 22@30
polygon #8f7ad8  88@30 112@25 140@30
