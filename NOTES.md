# Notes

## Open questions
None.

## Rules that must always hold
1. A bearing that's written as quadrant text reads back as the same number of seconds.
2. Every call has exactly one label, which is either its bearing and distance, at 8 pixels or more, or else a tag. Its figures can be read exactly once: in that label, or in a table's row with that tag.
3. A label runs along its line and is never upside down: its angle is above -90 and at most 90 degrees. It's on the map, and stands beside its own line or has a leader from it.
4. "P.O.B." stands nearest the point of beginning, or has a leader to it. Its middle is what's measured, and a corner within 2.5 pixels of the beginning counts as the same point.
5. The north arrow points to the deed's north, so a call due north runs the same way as the arrow.
6. A misclosure greater than zero is always printed and drawn, however small. No call is adjusted to close it.
7. The area is that of the figure that's drawn, arcs included, or is marked unreliable. It says so when it depends on closing a gap.
8. A curve whose radius, arc and chord disagree is always reported, in print and on the plat.
9. Every figure that the deed gives for a curve appears unchanged in its row, and every other is in parentheses.
10. `--row` prints one line of seven fields, whatever the title, and has no effect on the plat.
11. A file that isn't empty and doesn't begin with `<svg` is neither replaced nor added to, whether it's named directly or by a link.
12. A report or a row is printed only once the plat is saved, and exit code 0 means that both were done.

## Other rules

### The description
- A distance may have a plus sign or an exponent, so 1e3 is 1,000.
- A description needs at least one call, and its distances may add up to at most 9 trillion, which is about what their number type holds. A curve counts as the longer of its arc and its chord.
- A curve with both an arc and a chord is walked by its chord, so a curve with no chord that follows it leaves in the direction in which the drawn arc ends.

### The figures
- Due east and west are written as N 90°00'00" E and W, and due north and south as N and S 00°00'00" E, however the deed spelled them.
- A misclosure is printed with at least two significant digits, and its bearing is on the deed's basis. One under a billionth of the perimeter is ringed, with no length, bearing or enlargement. If any curve has no chord, that goes for a gap of zero too.
- An area in square units always has two decimal places. It's good to about 2 parts in 10^15 of the perimeter squared.
- A curve's worked-out length has as many places as the arc or chord that it comes from is shown with, even if the last is a zero, and is good to about 15 digits of the arc. A worked-out bearing is rounded to the second. The perimeter counts each arc as the table shows it, but the walk and the area use nothing that's rounded.

### An unreliable area
- If two lines or arcs cross, the area is marked unreliable, and the first such pair is named. It's also marked if the boundary goes around some land twice, or around two parts in opposite directions, by way of a corner or a retraced line. A touch or a retraced line that leaves the area right doesn't count.
- Two kinds of small loop don't count either. One is an overshoot of under a thousandth of the area, where the last call crosses the first, or where a first or last curve crosses a gap so short that the loop would be as small along its whole length. The other is a sliver of under a millionth of the area and under 0.001 square units, where a curve crosses the call or the gap next to it.

### The plat
- Without a stated basis, the deed's north is up and true north isn't shown.
- "P.O.B." has a leader only if none of the free spots around the beginning is a pixel nearer to it than to every other corner.
- A label sits beside its line, outside the parcel if there's room, and only where no other line is nearer to it. Lines within 2.5 pixels of each other count as one. It keeps off "P.O.B." and its leader. It keeps off the corner dots and the gap's ring too, though its own leader may pass over those. Its angle counts clockwise, so one on a vertical line reads from top to bottom.
- A full label that doesn't fit moves away on a leader, and shrinks if it must. If that leaves any straight call without room, the plat is crowded. Only the calls with room beside their own lines then keep their full labels, so no full label has a leader. Where two need the same room, the earlier call has it.
- A curve's tag is parallel to the chord, and stands beside the arc's middle or has a leader from there. Full labels are placed first, so it never makes a plat crowded.
- Tags are 11, 9 or 8 pixels, whichever is the largest that has room for them all. One with no room at 8 pixels first lets its leader cross lines and other leaders, and then labels too. It shrinks, as far as 3 pixels, only if it finds no free spot within a leader's reach of about 200 pixels. One that finds no room at all stays beside its line, and overlaps others.
- The "Line table" and then the "Curve table" stand below the map and the panel, at 11 pixels or more, and the sheet grows taller to hold them. Each has as many columns as the sheet's width holds, read down and then across. They cover nothing, and their rows don't run into each other. Each column of the curve table has its own headings.

### Where the output goes
- A plat that's sent to a standard stream by that stream's name goes there even if the shell has pointed it at a file with something in it. Under any other name that file is an ordinary one, so rule 11 applies, and an old plat is replaced.
- If standard error goes to the very file that rule 11 protects, a run that fails gives its exit code with no message, since that would add to the file.
- If both standard streams go to the file that the plat replaces, the report or row has nowhere to go, and the exit code is 101.
- In a row's title, a mark that changes the direction of text counts as a control character, and so becomes a space.
