# Reviews

## 2027-01-07, after `--row` (412e3e1)

Two small bugs, both in where the output goes. No wrong area, misclosure or label was found.

### What was tried
- The 23 given cases, which all match.
- 4,000 generated lots, with rounded corners and curved fronts, and 4,000 deeds of arbitrary calls, from a millionth of a foot to 10^11 feet. The area, the gap, the curve checks and the labels' angles were compared with a separate survey to 40 digits, and each row with its report. There was no panic, no missed warning of an unreliable area, and no false one on a lot.
- 500 plats, measured in a browser with real fonts. No label overlapped another or the boundary, and no words ran off the sheet.
- Odd titles, distances and line ends, a deed given twice or cut short, a parcel with a hole, a thin easement, and curves near a half and a whole circle.
- Saving through links, to a pipe, with no room for the file, and from 100 runs at once.
- Size: 100,000 calls take 28 s, and 10,000 take 3 s.

### Bugs
**1. A file that's named by a link isn't protected, if the shell has also opened it as standard output or error.** Say that the spreadsheet is a link into another folder, and it's typed in the plat's place by mistake:

    mkdir sync
    plat --row examples/elm-court.deed lot.svg > sync/chain.tsv
    ln -s sync/chain.tsv chain.tsv
    plat --row examples/elm-court.deed chain.tsv >> chain.tsv

- Right: exit code 2, with the spreadsheet left as it was. That's what happens without the link, or without the `>>`. README.md says that such a file is left as it was, and NOTES.md excepts only `/dev/stdout`, `/dev/stderr` and links to those.
- Seen: exit code 0. The plat's 82 lines of SVG are added to the spreadsheet, and the row goes to standard error.
- With a rarer redirection, the contents are lost, against rule 8. After `echo notes > notes.txt; ln -s notes.txt link.svg`, the command `plat examples/elm-court.deed link.svg 1< notes.txt` replaces the notes with the plat, and exits with 0.

**2. A report or a row that's lost on standard error still gives exit code 0.**

    plat examples/elm-court.deed /dev/stdout > lot.svg 2> /dev/full

- Right: exit code 101, which README.md gives for a plat that's saved when "the report can't be written". `plat examples/elm-court.deed lot.svg > /dev/full` does give 101.
- Seen: exit code 0, and no report. It's the same with `--row`, so a script that collects rows by `2>> chain.tsv` isn't told when a full disk loses one.

### For the owner to decide
1. **Should a curve near a half circle be checked by its arc too?** There, a hundredth of a foot in the chord moves the curve a long way, and the check compares only chords. This lot "closes exactly" with 13,996.70 sq ft and no curve check, though the arc that's drawn is 158.49 ft and the perimeter counts 157.08. With an arc of 157.07 it has 13,855.28 sq ft. With 100 for both 99.99s it has 13,926.99.

       N 0 0 0 E 100
       curve right, radius 50, arc 157.08, chord N 90 0 0 E 99.99
       S 0 0 0 E 100
       N 90 0 0 W 99.99

2. **Should a figure that's exactly halfway always round the same way?** Today it may go either way, so a spreadsheet can show a change where there's none. A rectangle of 10.25 by 5.25 chains is 5.38125 acres. With its long side on N 20 0 0 E, it gives 5.3813 if the calls begin with that side, and 5.3812 if they begin at the next corner. Likewise a row shows a gap of 0.015 ft as 0.01 or 0.02, depending on the bearings.
3. **Should a row guard its title?** NOTES.md already asks this, and it can cost more than one cell. After `title: "Old Mill tract`, with no closing quote, Python's reader of tab-separated files took that row and the two after it for one cell. `title: =1+1` is also written as it is. No spreadsheet was at hand to try.
4. **Is it acceptable that any drawing that begins with `<svg` is replaced?** README.md says so, and a drawing that wasn't a plat was replaced with no warning.
5. **Are tags under 8 pixels acceptable on a very crowded plat?** NOTES.md allows them. Along one creek, 200 short calls all had 8-pixel tags. With 300, up to 23 tags were smaller, and with 1,000, nearly 300 were 3 pixels, which can't be read on paper.

## 2027-01-07, a second look at the same code (e903d89)

Three small bugs, all in where words stand on the plat. No wrong area, misclosure or row was found, and no panic. The code hasn't changed, so the two bugs and five questions above still stand.

### What was tried
- The program that `stet release` makes, as well as the one from `stet build`.
- 9,000 awkward but real parcels, rounded as a deed would be: clipped street corners, turn lanes, curved strips, crescents, circles, tie lines, and beginnings partway along a side. Each area was within 2% of its true shape's, with no false curve check. One turn lane was marked unreliable, and so were many tie lines (question 1).
- 60,000 deeds of up to 8 calls on a few bearings, so that lines and arcs often touch and retrace. The land inside each was measured separately, and no warning was missing for an error of over 0.3%.
- 11,000 plats of jogged lots, notches, thin strips and irregular parcels, read back to see what each label and "P.O.B." stand nearest to. Each had one label per call, and none under 8 pixels.
- Titles and bases in seven scripts, measured in a browser. Markup, and characters that XML forbids, left the SVG well formed.
- Closed streams, other descriptors, a terminal, hard, dangling and looping links, file names that are long or aren't UTF-8, and a row that's cut short by a limit on the file's size.
- Slow shapes: a comb, a spiral, one line retraced, and curves that all disagree. With 10,000 calls, each took under 7 s. A title of a megabyte took 0.1 s.

### Bugs
**1. "P.O.B." can stand at the wrong corner.** This lot begins on its front line, 20 ft from the southeast corner:

    N 90 0 0 W 380
    N 0 0 0 E 100
    N 90 0 0 E 400
    S 0 0 0 E 100
    N 90 0 0 W 20

- Right: the letters stand nearest the point of beginning, or have a leader to it. An examiner ties the parcel to the ground by that point.
- Seen: they're centered right under the southeast corner, 12 pixels from it and 35 from the point of beginning, with no leader. The true point does have a filled dot, but nothing on the sheet says what that means.
- It isn't rare where a corner is near the beginning. On about 1,000 of the 11,000 plats, the letters were over 5 pixels nearer to another corner.

**2. A title or a basis in Cyrillic or Greek capitals can be cut off at the sheet's edge.**

    title: ДОМОВЛАДЕНИЕ ШИШКИНА
    N 0 0 0 E 100
    N 90 0 0 E 100
    S 0 0 0 E 100
    N 90 0 0 W 100

- Right: the title wraps, and can be read in full. README.md says that titles and bases "are written in full, and measured to end on the sheet".
- Seen: in Chromium, with the Liberation fonts that the plat names, it crosses the frame and ends at 1,157 pixels on a sheet of 1,140. The name loses its last letter and part of the one before.
- `basis: N 1 0 0 E, ЗЕМЕЛЬНЫЙ УЧАСТОК ЖИЛИЩНОГО ФОНДА МОСКОВСКОЙ ОБЛАСТИ` loses two letters. A row of Greek capitals, `ΘΕΣΣΑΛΟΝΙΚΗΣ ΑΡΙΘΜΟΣ 12`, ended at 1,147.

**3. In a notch or an inside corner, a tag with no leader can be nearer to another call's line than to its own.**

    N 0 0 0 E 100
    N 90 0 0 E 50
    S 0 0 0 E 34
    curve right, radius 10, chord N 90 0 0 E 10
    N 0 0 0 E 34
    N 90 0 0 E 340
    S 0 0 0 E 100
    N 90 0 0 W 400

- Right: C4 goes on the arc's other side, or has a leader. NOTES.md says that a label sits beside its line "only where no other line is nearer to it", and allows 2.5 pixels.
- Seen: its center is 11.1 pixels from its own arc, and 7.9 from both call 3 and call 5.
- This is slight, since the tag still runs along its own call. It was on 11 of the 11,000 plats, with `L` tags too, and never by more than 3.2 pixels. No full label did it.

### For the owner to decide
1. **Should a hundredth of a foot make the area unreliable, if the deed has a tie line?** This one runs 400 ft from a monument to the lot, around it, and back. It closes to 1 in 171,999, but is "unreliable, since the calls go around some land twice or backward". The four middle calls alone get no warning. Ordinary rounding brought a warning on 218 of 1,000 such deeds. NOTES.md allows it, since a hairline crossing is a touch only beside a curve or at the beginning.

       N 45 0 0 E 400
       N 90 0 0 E 200
       N 0 0 0 E 260
       N 90 0 0 W 199.99
       S 0 0 0 E 260
       S 45 0 0 W 400

2. **Should a `unit:` line after a call be refused?** Old deeds mix units, and someone may type that line where the unit changes. It then applies to the calls above it too. This ten-acre square is read as 21,785 acres, with exit code 0, though it does show a large gap.

       N 0 0 0 E 660
       N 90 0 0 E 660
       unit: chains
       S 0 0 0 E 10
       N 90 0 0 W 10

3. **Should the curve check allow 0.02 of any unit?** In chains that's 1.32 ft. `curve right, radius 20, arc 10.125, chord N 90 0 0 E 10` passes in chains. The same curve in feet, with 1320, 668.25 and 660, is reported, since its chord is 1.14 ft short.
4. **Is a thousandth of the area too large an overshoot to let pass?** On a section, that's over half an acre. Here call 4 crosses call 1 and runs 230 ft past it. The loop of 0.61 acres is subtracted from the 612.12 that the calls enclose, giving 611.5140. The gap is reported, but the area isn't marked unreliable.

       N 0 0 0 E 5280
       N 90 0 0 E 5280
       S 0 0 0 E 5050
       N 90 0 0 W 5510
