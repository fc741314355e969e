# plat

Draws an SVG plat from a deed's parsed calls, and reports the misclosure and the area. Each label runs along its line and is never upside down. The north arrow is turned to the deed's basis of bearings. A misclosure is drawn in red, and enlarged if it's too short to see. The letters "P.O.B." stand nearer to the point of beginning than to any other corner, or else have a leader to it.

A bearing and distance is never written on the map smaller than 8 pixels. On a crowded plat, such as that of examples/farm.deed, a call with no room beside its line gets a tag, such as L12 for the deed's twelfth call. A line table below the map gives each tag's bearing and distance.

    stet build
    tmp/main examples/mill-tract.deed tmp/mill-tract.svg

That saves the plat, and prints:

    Basis of bearings: magnetic north in 1887; N 07°15'00" W true is the deed's north
    Perimeter: 2,147.20 ft in 9 calls
    Misclosure: 0.37 ft (1 in 5,798); N 61°03'56" W back to the beginning
    Area: 322,821.38 sq ft (7.4110 acres); assumes a straight line across the gap

Give `-` as the description to read standard input. If the plat goes to standard output, as with `/dev/stdout`, the report goes to standard error. The exit code is 0 when a plat is saved and its report is written, whether or not the calls close, 1 for a mistake in the description, 2 for a wrong command line, a file that can't be read or a file that mustn't be overwritten, 3 if the plat can't be saved, and 101 if it's saved but the report or the row can't be written, on either stream.

An existing ordinary file, whether you name it or a link to it, is replaced only if it's empty or begins with `<svg`. Any file that begins with `<svg` is taken for an old plat, even a drawing of your own. Any other is left as it was, and no report is printed. The exit code is then 2, or 3 if the file can't be read to find out. The rule doesn't apply to a device, or to `/dev/stdout`, `/dev/stderr`, `/dev/fd/1`, `/dev/fd/2` and links to those.

## The description

    # Comments and blank lines are skipped.
    title: Lot 4
    unit: chains
    basis: N 3°30'00" W, magnetic north in 1887

    N 20°00'00" E  10
    S 70-00-00 E   5.25
    S 20 0 0 W     10
    N 70 0 0 W     5.25

- A straight call is a quadrant bearing and a distance. The bearing has whole degrees, minutes and seconds, in any of the three spellings above. The distance is above 0, with up to 6 decimal places and no commas.
- Lines end with LF or CR LF. Any other line break inside a line is refused, since it could hide a call.
- `title`, `unit` and `basis` are optional. The unit is `feet` (the default), `meters`, `chains`, `rods` or `links`.
- `basis` is the true bearing of the direction that the deed calls north, and then its name if you like. True north is up on the sheet, so the parcel and the arrow turn together, while the labels keep the deed's own bearings.

## Curves

This is examples/elm-court.deed, a lot on a cul-de-sac with one rounded corner:

    title: Lot 7, Elm Court

    N 36°52'12" W  90
    curve right, radius 10, arc 22.14
    N 90°00'00" E 172
    S 36°52'12" W 110
    curve left, radius 50, arc 64.35, chord N 90°00'00" W 60

Its perimeter and its area follow the arcs:

    Basis of bearings: none stated
    Perimeter: 458.49 ft in 5 calls
    Misclosure: 0.0033 ft (1 in 139,403); S 89°23'07" E back to the beginning
    Area: 10,589.67 sq ft (0.2431 acres); assumes a straight line across the gap

On the plat, each curve has a tag, and a row in the curve table. A figure in parentheses was worked out, and isn't the deed's.

    Tag  Turn   Radius    Arc       Chord bearing    Chord length
    C2   right  10.00 ft  22.14 ft  (N 26°33'23" E)  (17.89 ft)
    C5   left   50.00 ft  64.35 ft  N 90°00'00" W    60.00 ft

- A curve is one call. It gives the way that it turns when walked, its radius, and then an arc, a chord or both, in that order.
- With a chord, it runs to the chord's end by the shorter arc, unless the given arc is over half the circle. The chord can't be longer than the diameter.
- With no chord, it leaves in the direction in which the previous call ended, so it can't be the first call. Closure can't then be judged exactly, so the misclosure is never "none". At best it's "less than 1 in 1,000,000,000".
- An arc has to be less than a full circle.
- If a given chord is more than 0.02 units from the one that the radius and the given arc make, a "Curve check" line after the area says so, and the plat repeats it in red. The chord still governs, and the exit code is 0.

## A row for a spreadsheet

With `--row`, the plat is saved as usual, and one line is printed in place of the report, wherever that would have gone. A run that saves no plat prints no row.

    tmp/main --row examples/mill-tract.deed tmp/mill-tract.svg >> tmp/chain.tsv

That adds this line, which has a tab between its seven fields:

    The Harmon Mill Tract, Deed Book 41, page 207	9	feet	2147.20	0.37	7.4110	assumes a straight line across the gap

1. The title, or nothing. A tab or any other control character in it becomes a space. If its first character other than a space is then `"`, `=`, `+`, `-` or `@`, the field begins with an apostrophe, as in `'=1+1`, so that a spreadsheet doesn't take it for a quotation or a formula.
2. The number of calls.
3. The unit, such as `feet`.
4. The perimeter, with the report's digits.
5. The misclosure's length, to two decimal places.
6. The area in acres, or in hectares for meters, to four places.
7. `closes exactly`, or else `assumes a straight line across the gap`.

The numbers have no commas and no units. A row never hides a gap or a warning:
- Only calls that close exactly give `0.00`. A gap that would round to that has the report's digits, such as `0.0033`. One that's too small to measure has the report's words in place of a number, such as `less than 1 in 1,000,000,000`.
- If the area is unreliable or a curve disagrees, the last field goes on to say so, as in `closes exactly; unreliable, since call 4 crosses call 2`.

## Limits

- A `unit:` line applies to every call, even those above it.
- A figure that's exactly halfway may round either way.
- Near a half circle, a hundredth of a foot can move the area by 1%, with no curve check.
- A tie line out and back can get the area marked unreliable, so it's best left out.
- A title or a basis wraps and ends inside the frame if it's in Latin, Greek or Cyrillic letters, and is shown in the Liberation fonts. Fonts vary, so in another font or script it may run over.

## What's proved, and what's tested

Proved, for every run that doesn't panic:
- **Bearings.** Each bearing from 0 to 1,295,999 seconds is written with its own quadrant and angle, and reads back from that text as the same number.
- **Closure.** The misclosure is "none" only if every curve has a chord, and the lines and chords close exactly, with no tolerance. Calls that are made of lines and their returns, equilateral triangles and regular pentagons always count as closed. That no other calls can close is a known theorem, which isn't proved here.
- **A gap is printed and drawn.** If the calls don't count as closed, the report's Misclosure line gives the gap's length and bearing. For a gap that's too small to measure it says "above zero", or "less than" if a curve has no chord. The Area line says that it assumes a line across the gap. The plat has a line between the boundary's two ends, and a ring at the last one. Finding those ends, measuring the gap, its digits and the red ink are only tested.
- **Labels.** Each call has a label on the plat, with its bearing and distance at 8 pixels or more, or else with its tag. A curve's is always a tag. A label's angle is above -90 and at most 90 degrees. It's within 0.0001 degrees of the call's bearing or its reverse, once that's turned to the deed's basis. A curve's bearing is its chord's. That the lines are drawn on those bearings, and that no call has a second label, are only tested.
- **Where a label stands.** Its center is on the map. Either it has a leader that starts at the middle of its own line or arc, or its center is within 20 pixels of that middle, both across and down. Finding an arc's middle, the leader's other end, the label's full width, and its distance from other lines and labels are only tested.
- **P.O.B.** The letters are on the plat. Either they have a leader from the point of beginning, or their middle is nearer to that point than to any corner that's over 2.5 pixels from it. That the leader ends at the letters, and that they're clear of lines and labels, are only tested.
- **The line table.** It has one row for each tagged straight call and no other, in the deed's order, with that call's tag, bearing and distance. With no such calls there's no table. Which calls get tags, and a tag's spelling and size, are only tested.
- **The curve table.** It has one row for each curve and no other, in the deed's order, with the curve's tag and turn. Each figure that the deed gives is there unchanged, and every other is in parentheses.
- **Curve checks.** The report has a "Curve check" line for each curve that's found to disagree, and for no other, with the curve's number and its given chord. Finding that a curve disagrees is only tested.
- **The spreadsheet row.** The plat is the same with `--row` or without it. The row is all that's printed, and only once the plat is saved. It's one line of seven fields, whatever the title, and control characters in it become spaces. The title gets its apostrophe just when the rule above says, so no row begins like a formula or a quotation. The last field repeats each curve check, and whatever the report's Area line says after its figures. The other six fields are only tested, including that a gap is never shown as 0.00. So is when the last one says "closes exactly".
- **Saving.** The check that a file is empty or begins with `<svg` is right, so long as nothing else changes the file meanwhile, and a file that fails it isn't replaced. Following links and choosing which files to check are only tested, since streams, devices and new names are let through.
- **A lost report.** If the report or the row goes to standard error, the run succeeds only if that stream took all of it. That a loss on standard output is noticed, and the exit code itself, are only tested.

Where these proofs stop:
- They start from the description as it was read, so reading it is only tested.
- They end where the plat, the report or the row is handed to the system, so they don't show that it arrives. Writing it out, and replacing any control characters in the plat, are only tested.
- They don't cover the arithmetic. The corners, the perimeter, the area, whether the area is unreliable, and a curve's worked-out figures are only tested. So are the digits that distances and coordinates are written with.
- The tables' headings and layout, and the copy of the report on the plat, are only tested.

The proof of where a label stands assumes two things, which are checked on every run: that the parcel's corners and the middles of its sides are inside the map's margin, and that a one-pixel step along a bearing moves at most a pixel across and down.

Only tested:
- The north arrow is read back from the SVG, and compared with the basis on generated bearings.
- The corners, the area, and the misclosure's length and bearing are compared with an independent survey to 256 bits (src/model.tests), on irregular, concave parcels and on arbitrary calls, with and without curves. So are the curve table's worked-out figures.
- The boundary is read back from the SVG, and measured by its scale bar and north arrow against that survey. Each arc is measured to keep within a tenth of a pixel of its circle, and to be shaded and on the map.
- Labels are read back too. On irregular parcels with and without curves, narrow notches and creeks of up to 120 short calls, none is under 8 pixels, none overlaps another label, a line, an arc, a corner's dot or the gap's ring by more than a pixel, each leader ends at its own label, and a label with no leader is nearest its own line.
- On crowded parcels, a call with room beside its line keeps its full label. Both tables' rows are read back, and measured to be 11 pixels or more, clear of each other, below the map and the panel, and on the sheet.
- The curve check is compared with plain trigonometry, and read back from the plat.
- On generated parcels, a row's perimeter, area and warnings are compared with the report's, and its misclosure with the survey's.
- Files of generated bytes are replaced or kept by the rule above. So is one file under many names and links, while the shell has it open in each way.
- The warning for crossed lines is compared with a search of every pair, in which an arc is many short lines. On boundaries that wander on a grid, straight or bowed, an area with no warning is compared with a count of the squares inside.
- Generated descriptions are written out and read back, with every kind of line end.
- Generated titles and bases are written in full, and measured by the Liberation fonts' own widths to end inside the frame.
- Mistakes in a description, the enlarged gap and the exit codes have examples.
