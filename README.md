# plat

Draws an SVG plat from a deed's parsed calls, and reports the misclosure and the area. Each label runs along its line and is never upside down. The north arrow is turned to the deed's basis of bearings. A misclosure is drawn in red, and enlarged if it's too short to see.

    stet build
    tmp/main examples/mill-tract.deed tmp/mill-tract.svg

That saves the plat, and prints:

    Basis of bearings: magnetic north in 1887; N 07°15'00" W true is the deed's north
    Perimeter: 2,147.20 ft in 9 calls
    Misclosure: 0.37 ft (1 in 5,798); N 61°03'56" W back to the beginning
    Area: 322,821.38 sq ft (7.4110 acres); assumes a straight line across the gap

Give `-` as the description to read standard input. The exit code is 0 when a plat is saved, whether or not the calls close, 1 for a mistake in the description, 2 for a wrong command line or a file that can't be read, and 3 if the plat can't be saved.

## The description

    # Comments and blank lines are skipped.
    title: Lot 4
    unit: chains
    basis: N 3°30'00" W, magnetic north in 1887

    N 20°00'00" E  10
    S 70-00-00 E   5.25
    S 20 0 0 W     10
    N 70 0 0 W     5.25

- A call is a quadrant bearing and a distance. The bearing has whole degrees, minutes and seconds, in any of the three spellings above. The distance is above 0, with up to 6 decimal places and no commas.
- `title`, `unit` and `basis` are optional. The unit is `feet` (the default), `meters`, `chains`, `rods` or `links`.
- `basis` is the true bearing of the direction that the deed calls north, and then its name if you like. True north is up on the sheet, so the parcel and the arrow turn together, while the labels keep the deed's own bearings.

## What's proved, and what's tested

Proved, for every run that doesn't panic:
- Each bearing from 0 to 1,295,999 seconds reads back from its quadrant text as the same number.
- The layout has exactly one label for each call, which holds that call. Its angle is above -90 and at most 90 degrees, and is within 0.0001 degrees of the call's line once that's turned to the basis. Writing the labels and the lines into the SVG is only tested.
- A misclosure counts as zero just when a test in whole numbers says that the calls close, whatever the floating-point corners show. That test has no tolerance. It's only tested itself, and src/closure.stet gives the argument for it.

Only tested: that any other misclosure is printed and drawn, its length and bearing, the area, the warning for crossed lines, the north arrow, the scale bar, keeping labels apart, and reading the description.
