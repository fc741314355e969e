# plat

This command draws the parcel that a deed describes. It's for a title examiner who is reading an old deed, and wants to see the parcel before trusting it.

You type the deed's calls, which are its bearings and distances, into a text file. `plat` walks them and saves a drawing, called a plat, as an SVG file. It also reports the area and the misclosure, which is the gap between the end of the last call and the point of beginning.

## A first plat

The file examples/mill-tract.deed holds this description:

    # An invented description, which misses closing by a few inches.
    title: The Harmon Mill Tract, Deed Book 41, page 207
    unit: feet
    basis: N 7°15'00" W, magnetic north in 1887

    N 12°30'00" E  412.50
    N 78°45'30" E  330.00
    S 64°10'00" E  198.00
    S 21°05'15" E   46.20
    S 08°40'00" W   33.00
    S 30°15'00" E  264.00
    S 41°20'45" W  297.00
    N 82°00'00" W  363.00
    N 62°05'00" W  203.50

From the project's top folder, build the program, and give it the description and a name for the plat:

    stet build
    tmp/main examples/mill-tract.deed tmp/mill-tract.svg

That saves the plat, which you can open in a browser, and prints this report:

    Basis of bearings: magnetic north in 1887; N 07°15'00" W true is the deed's north
    Perimeter: 2,147.20 ft in 9 calls
    Misclosure: 0.37 ft (1 in 5,798); N 61°03'56" W back to the beginning
    Area: 322,821.38 sq ft (7.4110 acres); assumes a straight line across the gap

The build warns that "the program uses a path that check can't trace". That warning is expected. If you name the plat by a link, the program follows it to the same file, and the compiler can't know that file's name beforehand.

Give `-` as the description to read standard input. If the plat goes to standard output, as with `/dev/stdout`, the report goes to standard error.

## Exit codes

| Code | What it means |
|-|-|
| 0 | The plat was saved and its report or row was written, whether or not the calls close. |
| 1 | The description has a mistake. |
| 2 | The command line is wrong, the description can't be read, or the plat would overwrite a file that has to be kept. |
| 3 | The plat can't be saved, or the file in its place can't be read to find out whether it has to be kept. |
| 101 | The plat was saved, but the report or the row couldn't be written, on either stream. |

## Which files are replaced

An existing ordinary file, whether you name it or a link to it, is replaced only if it's empty or begins with `<svg`. Any file that begins with `<svg` is taken for an old plat, even a drawing of your own. Any other is left as it was, and no report is printed. The rule doesn't apply to a device, or to the standard streams by the names `/dev/stdout`, `/dev/stderr`, `/dev/fd/1`, `/dev/fd/2` and links to those.

## What the plat shows

- Each call has a label that runs along its line and is never upside down. The north arrow is turned to the deed's basis of bearings.
- The letters "P.O.B." stand nearer to the point of beginning than to any other corner, or else have a leader to it.
- A misclosure is drawn in red, and enlarged if it's too short to see. It's "none" only if the calls close exactly, so a deed that's as good as whole seconds allow still shows a tiny one. One that's too small to measure is reported as "above zero".
- A bearing and distance is never written on the map smaller than 8 pixels. On a crowded plat, such as that of examples/farm.deed, a call with no room beside its line gets a tag, such as L12 for the deed's twelfth call. A line table below the map gives each tag's bearing and distance, in the deed's order.

## The description

A description has one call on each line, and may give a title, a unit and a basis:

    # Comments and blank lines are skipped.
    title: Lot 4
    unit: chains
    basis: N 3°30'00" W, magnetic north in 1887

    N 20°00'00" E  10
    S 70-00-00 E   5.25
    S 20 0 0 W     10
    N 70 0 0 W     5.25

- A straight call is a quadrant bearing and a distance. The bearing has whole degrees, minutes and seconds, in any of the three spellings above. The distance is above 0, with up to 6 decimal places and no commas.
- Lines end with LF or CR LF. Any other line break inside a line is refused, since it could hide a call.
- `title`, `unit` and `basis` are optional. The unit is `feet` (the default), `meters`, `chains`, `rods` or `links`.
- `basis` is the true bearing of the direction that the deed calls north, and then its name if you like. True north is up on the sheet, so the parcel and the arrow turn together, while the labels keep the deed's own bearings.

## Curves

This is examples/elm-court.deed, a lot on a cul-de-sac with one rounded corner:

    title: Lot 7, Elm Court

    N 36°52'12" W  90
    curve right, radius 10, arc 22.14
    N 90°00'00" E 172
    S 36°52'12" W 110
    curve left, radius 50, arc 64.35, chord N 90°00'00" W 60

Its perimeter and its area follow the arcs:

    Basis of bearings: none stated
    Perimeter: 458.49 ft in 5 calls
    Misclosure: 0.0033 ft (1 in 139,403); S 89°23'07" E back to the beginning
    Area: 10,589.67 sq ft (0.2431 acres); assumes a straight line across the gap

On the plat, each curve has a tag, such as C2 for the second call, and a row in the curve table. A figure in parentheses was worked out, and isn't the deed's.

    Tag  Turn   Radius    Arc       Chord bearing    Chord length
    C2   right  10.00 ft  22.14 ft  (N 26°33'23" E)  (17.89 ft)
    C5   left   50.00 ft  64.35 ft  N 90°00'00" W    60.00 ft

- A curve is one call. It gives the way that it turns when walked, its radius, and then an arc, a chord or both, in that order.
- With a chord, it runs to the chord's end by the shorter arc, unless the given arc is over half the circle. The chord can't be longer than the diameter.
- With no chord, it leaves in the direction in which the previous call ended, so it can't be the first call. Closure can't then be judged exactly, so the misclosure is never "none". At best it's "less than 1 in 1,000,000,000".
- An arc has to be less than a full circle.
- If a given chord is more than 0.02 units from the one that the radius and the given arc make, a "Curve check" line after the area says so, and the plat repeats it in red. The chord still governs, and the exit code is 0.

## A row for a spreadsheet

With `--row`, the plat is saved as usual, and one line is printed in place of the report, wherever that would have gone. A run that saves no plat prints no row.

    tmp/main --row examples/mill-tract.deed tmp/mill-tract.svg >> tmp/chain.tsv

That adds this line, which has seven fields with tabs between them:

    The Harmon Mill Tract, Deed Book 41, page 207	9	feet	2147.20	0.37	7.4110	assumes a straight line across the gap

1. The title, or nothing. A tab or any other control character in it becomes a space. If its first character other than a space is then `"`, `=`, `+`, `-` or `@`, the field begins with an apostrophe, as in `'=1+1`, so that a spreadsheet doesn't take it for a quotation or a formula.
2. The number of calls.
3. The unit, such as `feet`.
4. The perimeter, with the report's digits.
5. The misclosure's length, to two decimal places.
6. The area in acres, or in hectares for meters, to four places.
7. `closes exactly`, or else `assumes a straight line across the gap`.

The numbers have no commas and no units. A row never hides a gap or a warning:
- Only calls that close exactly give `0.00`. A gap that would round to that has the report's digits, such as `0.0033`. One that's too small to measure has the report's words in place of a number, such as `less than 1 in 1,000,000,000`.
- If the area is unreliable or a curve disagrees, the last field goes on to say so, as in `closes exactly; unreliable, since call 4 crosses call 2`.

## Limits

- A `unit:` line applies to every call, even those above it.
- A figure that's exactly halfway may round either way.
- Near a half circle, a hundredth of a foot can move the area by 1%, with no curve check.
- A tie line out and back can get the area marked unreliable, so it's best left out.
- A title or a basis wraps and ends inside the frame if it's in Latin, Greek or Cyrillic letters, and is shown in the Liberation fonts. Fonts vary, so in another font or script it may run over.

## What's proved, and what's only tested

`stet prove` checks the middle column below, for every run that doesn't panic. `stet test --scripts` tries the rest.

The proofs start from the description as it was read, and end where the plat, the report or the row is handed to the system. They don't cover the arithmetic. So these are only tested:
- Reading the description, writing the output, and replacing control characters in the plat.
- The corners, the perimeter, the area, the gap's length and bearing, a curve's worked-out figures, and the digits of every length and coordinate.
- Whether the area is unreliable.
- The north arrow, the scale bar, the enlarged gap, the wrapping of titles, the tables' headings and layout, and the copy of the report on the plat.

| Subject | Proved | Only tested |
|-|-|-|
| Bearings | Each is written with its own quadrant and angle, and reads back as the same number of seconds. | |
| Closure | The misclosure is "none" only if every curve has a chord, and the lines and chords close exactly. Calls that are made of lines and their returns, equilateral triangles and regular pentagons always count as closed. | That no other calls can close is a known theorem, which isn't proved here. |
| A gap | The report gives its length and bearing, or says that it's "above zero" or "less than" a limit. The area says that it assumes a line across it. The plat has that line, and a ring. | Finding the boundary's two ends, and the red ink. |
| Labels | Each call has one, with its bearing and distance at 8 pixels or more, or else its tag. A curve's is a tag. It's never upside down, and is within 0.0001 degrees of its line's or chord's bearing or the reverse, once that's turned to the deed's basis. | That the lines are drawn on those bearings, and that no call has a second label. |
| A label's place | Its center is on the map. It has a leader from the middle of its line or arc, or its center is within 20 pixels of that middle, both across and down. | Finding an arc's middle, the leader's other end, the label's width, and keeping clear of other marks. |
| P.O.B. | The letters have a leader from the beginning, or their middle is nearer to it than to any corner that's over 2.5 pixels from it. | That the leader ends at the letters, and that they keep clear of other marks. |
| The tables | Each tagged call has one row, in order, and no other call does. A row has the deed's figures unchanged, and a curve's other figures in parentheses. | Which straight calls get tags, and a tag's spelling and size. |
| Curve checks | Each curve that's found to disagree is reported, with its number and given chord, and no other is. | Finding that a curve disagrees. |
| The row | It's one line of seven fields, with control characters as spaces and the apostrophe as above. The last field has each curve check, and what the Area line says after its figures. It's all that's printed, and the plat is the same. | What the other six fields say, that a gap is never 0.00, and when it says "closes exactly". |
| Saving | A file that's checked is replaced only if it's empty or begins with `<svg`, so long as nothing else changes it meanwhile. No report or row is printed until the plat is saved. | Following links, and choosing which files to check. |
| A lost report | A run that prints its report or row on standard error succeeds only if that stream took all of it. | A loss on standard output, and the exit codes. |

The proof of a label's place assumes two things, which are checked on every run: that the parcel's corners and the middles of its sides are inside the map's margin, and that a one-pixel step moves at most a pixel across and down.

Most tests run on generated parcels. They compare the figures with an independent survey to 256 bits (src/model.tests), and the warnings with slower, plainer searches. They read the plat back from its SVG, and measure its boundary, arrow, labels and tables. The scripts in test/ run the built program on 10,800 calls, and under many links and redirections.
