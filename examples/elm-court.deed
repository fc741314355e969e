title: Lot 7, Elm Court

N 36°52'12" W  90
curve right, radius 10, arc 22.14
N 90°00'00" E 172
S 36°52'12" W 110
curve left, radius 50, arc 64.35, chord N 90°00'00" W 60
