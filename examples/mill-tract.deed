# An invented description, which misses closing by a few inches.
title: The Harmon Mill Tract, Deed Book 41, page 207
unit: feet
basis: N 7°15'00" W, magnetic north in 1887

N 12°30'00" E  412.50
N 78°45'30" E  330.00
S 64°10'00" E  198.00
S 21°05'15" E   46.20
S 08°40'00" W   33.00
S 30°15'00" E  264.00
S 41°20'45" W  297.00
N 82°00'00" W  363.00
N 62°05'00" W  203.50
