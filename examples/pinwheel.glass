// Seven curved blades, with no mirror. Each is drawn in two parts, which merge across the seam.
radius 150
repeat 7
background #16356e

polygon #2aa7a1  134@0 via 134@25 134@51.43 170@51.43 170@25 170@0

// The root of a blade leaves by the second seam, and its hooked tip comes in by the first.
polygon #f08a24  20@4 via 62@22 104@51.43 72@51.43 via 48@42 20@44
polygon #f08a24  104@0 via 118@18 116@40 100@22 88@30 via 84@14 72@0

polygon #fbe7a1  0,0 24@0 via 24@25 24@51.43
