fn seconds(degrees: Int, minutes: Int = 0, rest: Int = 0) -> Bearing {
  degrees * 3600 + minutes * 60 + rest
}

test "each quadrant is written from its own pole" {
  expect text(seconds(5, 30, 7)) == `N 05°30'07" E`
  expect text(seconds(149, 59, 59)) == `S 30°00'01" E`
  expect text(seconds(200, 15)) == `S 20°15'00" W`
  expect text(1_295_999) == `N 00°00'01" W`
}

test "each cardinal direction is written one way, and read both ways" {
  expect text(0) == `N 00°00'00" E` and read("N 0 0 0 W") == 0
  expect text(seconds(90)) == `N 90°00'00" E` and read("S 90 0 0 E") == seconds(90)
  expect text(seconds(180)) == `S 00°00'00" E` and read("S 0 0 0 W") == seconds(180)
  expect text(seconds(270)) == `N 90°00'00" W` and read("S 90 0 0 W") == seconds(270)
}

test "marks, dashes and spaces all separate the parts" {
  spelling = each(`S 5°30'07" W`, `S5°30'07"W`, `S 05° 30' 07" W`, "S 5-30-07 W", "S  5  30  7  W")
  expect read(spelling) == seconds(185, 30, 7)
}

test "anything else is refused" {
  out_of_range = ["N 90 0 1 E", "N 91 0 0 E", "N 1 60 0 E", "N 1 0 60 E", "N 100 0 0 E"]
  malformed = ["", "N", "NE", "E 1 2 3 N", "N 1 2 E", "N 123456 E", "N -1 2 3 E", "N 1 2 3.5 E"]
  for spelling in out_of_range[..] + malformed { expect read(spelling) is none }
  expect read(`N 1°2"3' E`) is none
}

test "a bearing's text reads back" (bearing: Bearing) { expect read(text(bearing)) == bearing }
