# Notes

## Open questions
- **Which way is up?** The spec turns the north arrow to the deed's basis, but doesn't say how the basis is given. Here it's the true bearing of the deed's north. True north is up on the sheet, the parcel and the arrow both turn by the basis, and the labels keep the deed's own bearings.
- **Which way does a label's angle count?** Here it's the number in SVG's `rotate`, which counts clockwise. So a label on a vertical line is at 90 degrees, and reads from top to bottom.
- **What form does a parsed description have?** The spec gives none, so README.md defines one.
- **Should a crowded plat have a table of calls?** The spec has every label run along its line, so here they shrink. Over half of creeks with 40 short calls need labels of 3 or 4 pixels, which can only be read by zooming. Short tags on the lines and a table beside the map would print better.
- **How many digits should a vast area have?** Here it always has two decimal places, though the last digits can be wrong once the perimeter passes a million units or so. It could be rounded to the digits that are sure.

## Rules that must always hold
1. A bearing that's written as quadrant text reads back as the same number of seconds.
2. A label runs along its line and is never upside down: its angle is above -90 and at most 90 degrees.
3. Every call gets exactly one label, with that call's bearing and distance.
4. A misclosure greater than zero is always printed and drawn, however small. No call is adjusted to close it.
5. The north arrow points to the deed's north, so a call due north runs the same way as the arrow.
6. The area is that of the figure that's drawn, or is marked unreliable. It says so when it depends on closing a gap.
7. A label is on the map, and stands beside its own line or has a leader from it.
8. A file that isn't empty and doesn't begin with `<svg` is never replaced by a plat.

## Other rules
- Due east and west are written as N 90°00'00" E and W, and due north and south as N and S 00°00'00" E, however the deed spelled them.
- A label sits beside its line, outside the parcel if there's room, and only where no other line is nearer to it. Lines within 2.5 pixels of each other count as one. It keeps off the corner dots and the gap's ring, though its leader may pass over them. A label that doesn't fit stays parallel to its line, moves away on a leader, and shrinks if it must. Only at the smallest size may its leader cross other labels and lines. One that finds no room at all stays beside its line, overlaps others, and is never dropped.
- If two lines cross, the area is marked unreliable, and the first such pair is named. It's also marked unreliable if the boundary goes around some land twice, or around two parts in opposite directions, by way of a corner or a retraced line. A touch or a retraced line that leaves the area right doesn't count, and nor does a last call that overshoots the first by a loop of under a thousandth of the area.
- A misclosure is zero only if the calls close exactly, so a deed that's as good as whole seconds allow still shows a tiny one. It's printed with at least two significant digits. One under a billionth of the perimeter is reported as above zero and ringed, with no length, bearing or enlargement.
- The area is good to about 2 parts in 10^15 of the perimeter squared.
- The misclosure's bearing is on the deed's basis, like the calls'.
- Without a stated basis, the deed's north is up and true north isn't shown.
- A distance may have a plus sign or an exponent, so 1e3 is 1,000.
- A description needs at least one call, and its distances may add up to at most 9 trillion, which is about what their number type holds.
- A plat sent to `/dev/stdout`, `/dev/stderr` or a link to either goes to that stream, even if the shell has pointed it at a file with something in it. If that file is given by its own name, rule 8 applies.
