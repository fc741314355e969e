N 0 0 0 E 900
S 70 0 0 E 70.0
S 57 0 0 E 69.0
S 42 0 0 E 38.0
N 41 0 0 E 69.0
S 73 0 0 E 36.0
S 65 0 0 E 39.0
S 86 0 0 E 30.0
N 52 0 0 E 30.0
N 90 0 0 E 32.0
N 41 0 0 E 67.0
S 40 0 0 E 50.0
S 43 0 0 E 34.0
N 30 0 0 E 33.0
S 77 0 0 E 60.0
S 38 0 0 E 34.0
S 42 0 0 E 63.0
S 85 0 0 E 27.0
N 82 0 0 E 42.0
S 74 0 0 E 33.0
N 85 0 0 E 43.0
N 50 0 0 E 29.0
N 69 0 0 E 31.0
S 46 0 0 E 66.0
N 35 0 0 E 20.0
N 35 0 0 E 44.0
S 70 0 0 E 32.0
S 84 0 0 E 49.0
S 68 0 0 E 45.0
S 61 0 0 E 36.0
N 48 0 0 E 58.0
N 55 0 0 E 19.0
N 82 0 0 E 27.0
S 69 0 0 E 55.0
N 86 0 0 E 32.0
N 53 0 0 E 37.0
N 85 0 0 E 62.0
S 75 0 0 E 35.0
S 69 0 0 E 50.0
N 55 0 0 E 35.0
N 42 0 0 E 68.0
N 37 0 0 E 60.0
N 59 0 0 E 32.0
S 53 0 0 E 52.0
S 72 0 0 E 70.0
N 60 0 0 E 22.0
S 0 0 0 E 894.41
N 90 0 0 W 1622.75
