#!/bin/sh
# Draws a regular polygon of 10,800 calls, which is far more than a map has room to label.
set -eu

awk 'BEGIN {
  for (minutes = 0; minutes < 5400; minutes += 2) print "N", int(minutes / 60), minutes % 60, 0, "E", 10
  for (minutes = 5400; minutes > 0; minutes -= 2) print "S", int(minutes / 60), minutes % 60, 0, "E", 10
  for (minutes = 0; minutes < 5400; minutes += 2) print "S", int(minutes / 60), minutes % 60, 0, "W", 10
  for (minutes = 5400; minutes > 0; minutes -= 2) print "N", int(minutes / 60), minutes % 60, 0, "W", 10
}' > ring.deed

"$PROGRAM" ring.deed ring.svg > report
grep -qx 'Misclosure: none; the calls close exactly' report

# A regular polygon's area is n s^2 / (4 tan(pi / n)).
grep -qx 'Area: 928,191,601.93 sq ft (21,308.3472 acres)' report

sed -n "s/^<text class='label'.*rotate(\([^)]*\)).*/\1/p" ring.svg > angles
awk '$1 > -90 && $1 <= 90 { upright++ } END { exit !(upright == 10800 && NR == 10800) }' angles

# Every call has its tag on the map, and its row in the table.
seq 10800 > numbers
sed -n "s/^<text class='label'.*>L\([0-9]*\)<.*/\1/p" ring.svg | cmp - numbers
sed -n "s/^<text class='table-row'.*>L\([0-9]*\)<.*>10.00 ft<.*/\1/p" ring.svg | cmp - numbers

# One millionth of a foot in 108,000 feet is still a misclosure.
sed '1s/10$/10.000001/' ring.deed | "$PROGRAM" - open.svg > report
grep -q '^Misclosure: above zero' report
grep -q "class='gap'" open.svg

# The same polygon with its sides bowed in and out by turns has the same area.
awk '{ print "curve", (NR % 2 ? "left," : "right,"), "radius 6, arc 11, chord", $0 }' ring.deed > wavy.deed
"$PROGRAM" wavy.deed wavy.svg > report
grep -qx 'Area: 928,191,601.93 sq ft (21,308.3472 acres)' report

# Every curve has its tag, its row and, since its arc should be 11.82, its check.
sed -n "s/^<text class='label'.*>C\([0-9]*\)<.*/\1/p" wavy.svg | cmp - numbers
sed -n "s/^<text class='curve-row'.*>C\([0-9]*\)<.*>11.00 ft<.*/\1/p" wavy.svg | cmp - numbers
sed -n 's/^Curve check: call \([0-9]*\) has .* give 9.52 ft$/\1/p' report | cmp - numbers
sed -n "s/^<text class='warning'.*>call \([0-9]*\) has .*/\1/p" wavy.svg | cmp - numbers

# Its row is still one line of seven fields, with every check, and the plat is the same.
"$PROGRAM" --row wavy.deed row.svg > row
cmp row.svg wavy.svg
awk -F '\t' 'END { exit !(NR == 1 && NF == 7) }' row
test "$(cut -f 1-6 row)" = "$(printf '\t10800\tfeet\t118800.00\t0.00\t21308.3472')"
tr ';' '\n' < row | sed -n 's/^ Curve check: call \([0-9]*\) has .*/\1/p' | cmp - numbers
