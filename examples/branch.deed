title: Laurel Branch tract
unit: rods
basis: N 4 30 0 W, magnetic north in 1902
N 10 0 0 E 80
S 80 0 0 E 72.5
S 44 30 0 W 2.75
S 53 0 0 W 3.25
S 4 0 0 E 2
S 20 30 0 E 3.25
S 3 30 0 E 3.5
S 22 0 0 E 1.5
S 7 30 0 E 2.5
S 11 30 0 E 2
S 26 0 0 E 3.75
S 44 30 0 W 2
S 19 0 0 E 1.5
S 9 0 0 E 2
S 13 30 0 E 2.75
S 10 0 0 E 2
S 53 0 0 W 3
S 3 0 0 W 2.75
S 18 0 0 W 2
S 2 0 0 E 2.75
S 3 0 0 W 3.75
S 51 30 0 W 1.75
S 4 30 0 W 2.5
S 26 30 0 W 2
S 26 30 0 W 2
S 27 30 0 E 1.5
S 10 30 0 W 1.5
S 35 30 0 W 2.75
S 13 0 0 W 3.25
S 30 0 0 E 3.75
S 10 0 0 E 2.25
S 24 30 0 W 3.5
S 10 30 0 W 3.25
S 21 30 0 E 2.5
S 30 30 0 E 1.75
S 8 30 0 E 3.5
N 81 15 0 W 80.6
