# Notes

## Open questions
None.

## Rules that must always hold
1. A bearing that's written as quadrant text reads back as the same number of seconds.
2. A label runs along its line and is never upside down: its angle is above -90 and at most 90 degrees. A tag is a label, so every rule for labels holds for it.
3. Every call has exactly one label on the map, and its figures can be read exactly once: in that label, or in a table's row with that label's tag.
4. A misclosure greater than zero is always printed and drawn, however small. No call is adjusted to close it.
5. The north arrow points to the deed's north, so a call due north runs the same way as the arrow.
6. The area is that of the figure that's drawn, arcs included, or is marked unreliable. It says so when it depends on closing a gap.
7. A label is on the map, and stands beside its own line or has a leader from it.
8. A file that isn't empty and doesn't begin with `<svg` is neither replaced nor added to, whether it's named directly or by a link.
9. A bearing and distance is never written on the map smaller than 8 pixels.
10. A curve whose radius, arc and chord disagree is always reported, in print and on the plat.
11. Every figure that the deed gives for a curve appears unchanged in its row, and every other is in parentheses.
12. The plat that's saved is the same, byte for byte, with `--row` or without it.
13. The row that `--row` prints is one line of seven fields, whatever the title. A run that saves no plat prints no row.
14. "P.O.B." stands nearest the point of beginning, or has a leader to it. Its middle is what's measured, and a corner within 2.5 pixels of the beginning counts as the same point.
15. Exit code 0 means that the plat was saved, and that its report or row was written.

## Other rules
- Due east and west are written as N 90°00'00" E and W, and due north and south as N and S 00°00'00" E, however the deed spelled them.
- "P.O.B." has a leader only if none of the free spots around the beginning is a pixel nearer to it than to every other corner. Labels keep off the letters and their leader.
- A label sits beside its line, outside the parcel if there's room, and only where no other line is nearer to it. Lines within 2.5 pixels of each other count as one. It keeps off the corner dots and the gap's ring, though its leader may pass over them. A label that doesn't fit stays parallel to its line, moves away on a leader, and shrinks as far as 8 pixels if it must. Its angle counts clockwise, so one on a vertical line reads from top to bottom.
- If that leaves any straight call without room, the plat is crowded. A call with room beside its own line then keeps its full label, and every other call gets a tag, so no full label has a leader. Where two full labels need the same room, the earlier call has it.
- A curve's label is always a tag. It's parallel to the chord, and stands beside the arc's middle or has a leader from there. Full labels are placed first, so a curve's tag never makes a plat crowded.
- A tag is `L`, or `C` for a curve, and the call's number in the deed, counting from 1. Tags are 11, 9 or 8 pixels, whichever is the largest that has room for them all.
- A tag with no room at 8 pixels first lets its leader cross lines and other leaders, and then labels too. It shrinks, as far as 3 pixels, only if it finds no free spot within a leader's reach of about 200 pixels. One that finds no room at all stays beside its line, overlaps others, and is never dropped.
- A plat with `L` tags has a "Line table" below the map and the panel, with a row for each, in the deed's order and at 11 pixels or more. It has as many columns as the sheet's width holds, read down and then across, and the sheet grows taller to hold it. The table covers nothing, and its rows don't run into each other.
- A plat with curves has a "Curve table", by the same rules and below any line table. Each of its columns has headings for the tag, turn, radius, arc, chord bearing and chord length.
- A worked-out length has as many places as the arc or chord that it comes from is shown with, even if the last is a zero, and is good to about 15 digits of the arc. A worked-out bearing is rounded to the second. The perimeter counts each arc as the table shows it, but the walk and the area use nothing that's rounded.
- A curve with both an arc and a chord is walked by its chord, so a curve with no chord that follows it leaves in the direction in which the drawn arc ends.
- If two lines or arcs cross, the area is marked unreliable, and the first such pair is named. It's also marked unreliable if the boundary goes around some land twice, or around two parts in opposite directions, by way of a corner or a retraced line. A touch or a retraced line that leaves the area right doesn't count, and nor does a last call that overshoots the first by a loop of under a thousandth of the area. Such a loop may also lie between the line across the gap and a first or last curve, if the gap is so short that the loop would be as small along its whole length.
- A curve that crosses the call or the gap next to it only touches it, if the sliver between them is under a millionth of the area and under 0.001 square units.
- A misclosure is zero only if the calls close exactly, so a deed that's as good as whole seconds allow still shows a tiny one. It's printed with at least two significant digits. One under a billionth of the perimeter is reported as above zero and ringed, with no length, bearing or enlargement. If any curve has no chord, closure can't be judged exactly, so such a gap, even of zero, is treated the same but isn't said to be above zero.
- An area always has two decimal places. It's good to about 2 parts in 10^15 of the perimeter squared.
- The misclosure's bearing is on the deed's basis, like the calls'.
- Without a stated basis, the deed's north is up and true north isn't shown.
- A distance may have a plus sign or an exponent, so 1e3 is 1,000.
- A description needs at least one call, and its distances may add up to at most 9 trillion, which is about what their number type holds. A curve counts as the longer of its arc and its chord.
- A plat sent to `/dev/stdout`, `/dev/stderr`, `/dev/fd/1`, `/dev/fd/2` or a chain of links to one of them goes to that stream, even if the shell has pointed it at a file with something in it. Under any other name that file is an ordinary one, so rule 8 applies, and an old plat is replaced.
- If standard error goes to the very file that rule 8 protects, a run that fails gives its exit code with no message, since that would add to the file.
- If both standard streams go to the file that the plat replaces, the report or row has nowhere to go, and the exit code is 101.
- In a row's title, a mark that changes the direction of text counts as a control character, and so becomes a space.
