# Reviews

## 2027-01-07, after `--row` (412e3e1)

Two small bugs, both in where the output goes. No wrong area, misclosure or label was found.

### What was tried
- The 23 given cases, which all match.
- 4,000 generated lots, with rounded corners and curved fronts, and 4,000 deeds of arbitrary calls, from a millionth of a foot to 10^11 feet. The area, the gap, the curve checks and the labels' angles were compared with a separate survey to 40 digits, and each row with its report. There was no panic, no missed warning of an unreliable area, and no false one on a lot.
- 500 plats, measured in a browser with real fonts. No label overlapped another or the boundary, and no words ran off the sheet.
- Odd titles, distances and line ends, a deed given twice or cut short, a parcel with a hole, a thin easement, and curves near a half and a whole circle.
- Saving through links, to a pipe, with no room for the file, and from 100 runs at once.
- Size: 100,000 calls take 28 s, and 10,000 take 3 s.

### Bugs
**1. A file that's named by a link isn't protected, if the shell has also opened it as standard output or error.** Say that the spreadsheet is a link into another folder, and it's typed in the plat's place by mistake:

    mkdir sync
    plat --row examples/elm-court.deed lot.svg > sync/chain.tsv
    ln -s sync/chain.tsv chain.tsv
    plat --row examples/elm-court.deed chain.tsv >> chain.tsv

- Right: exit code 2, with the spreadsheet left as it was. That's what happens without the link, or without the `>>`. README.md says that such a file is left as it was, and NOTES.md excepts only `/dev/stdout`, `/dev/stderr` and links to those.
- Seen: exit code 0. The plat's 82 lines of SVG are added to the spreadsheet, and the row goes to standard error.
- With a rarer redirection, the contents are lost, against rule 8. After `echo notes > notes.txt; ln -s notes.txt link.svg`, the command `plat examples/elm-court.deed link.svg 1< notes.txt` replaces the notes with the plat, and exits with 0.

**2. A report or a row that's lost on standard error still gives exit code 0.**

    plat examples/elm-court.deed /dev/stdout > lot.svg 2> /dev/full

- Right: exit code 101, which README.md gives for a plat that's saved when "the report can't be written". `plat examples/elm-court.deed lot.svg > /dev/full` does give 101.
- Seen: exit code 0, and no report. It's the same with `--row`, so a script that collects rows by `2>> chain.tsv` isn't told when a full disk loses one.

### For the owner to decide
1. **Should a curve near a half circle be checked by its arc too?** There, a hundredth of a foot in the chord moves the curve a long way, and the check compares only chords. This lot "closes exactly" with 13,996.70 sq ft and no curve check, though the arc that's drawn is 158.49 ft and the perimeter counts 157.08. With an arc of 157.07 it has 13,855.28 sq ft. With 100 for both 99.99s it has 13,926.99.

       N 0 0 0 E 100
       curve right, radius 50, arc 157.08, chord N 90 0 0 E 99.99
       S 0 0 0 E 100
       N 90 0 0 W 99.99

2. **Should a figure that's exactly halfway always round the same way?** Today it may go either way, so a spreadsheet can show a change where there's none. A rectangle of 10.25 by 5.25 chains is 5.38125 acres. With its long side on N 20 0 0 E, it gives 5.3813 if the calls begin with that side, and 5.3812 if they begin at the next corner. Likewise a row shows a gap of 0.015 ft as 0.01 or 0.02, depending on the bearings.
3. **Should a row guard its title?** NOTES.md already asks this, and it can cost more than one cell. After `title: "Old Mill tract`, with no closing quote, Python's reader of tab-separated files took that row and the two after it for one cell. `title: =1+1` is also written as it is. No spreadsheet was at hand to try.
4. **Is it acceptable that any drawing that begins with `<svg` is replaced?** README.md says so, and a drawing that wasn't a plat was replaced with no warning.
5. **Are tags under 8 pixels acceptable on a very crowded plat?** NOTES.md allows them. Along one creek, 200 short calls all had 8-pixel tags. With 300, up to 23 tags were smaller, and with 1,000, nearly 300 were 3 pixels, which can't be read on paper.
