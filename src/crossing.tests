import ./bearing { Bearing }
import ./deed { Call, Deed }

fn first_in(source: Str) -> Crossing? { first(traverse.walk(deed.read(source))) }

test "a bow tie crosses, whether a call or the gap completes it" {
  expect first_in("N 90 0 0 E 10\nN 30 0 0 W 20\nN 90 0 0 E 10\nS 30 0 0 W 20")
    == Crossing { earlier: 2, later: 4 }
  expect first_in("N 90 0 0 E 10\nN 30 0 0 W 20\nN 90 0 0 E 10")
    == Crossing { earlier: 2, later: none }
}

test "a slight overshoot of the first call is let pass, and a large one isn't" {
  start = "N 0 0 0 E 100\nN 90 0 0 E 100"
  expect first_in("{start}\nS 0 0 0 E 99.9\nN 90 0 0 W 100.1") is none
  expect first_in("{start}\nS 0 0 0 E 80\nN 90 0 0 W 120") == Crossing { earlier: 1, later: 4 }
}

test "rounding doesn't make a closed or retraced boundary cross" (start: Bearing) {
  // This is a triangle with a spur that goes out and back from one corner.
  calls = [0, 17, 197, 120, 240].map(degrees => {
    Call { bearing: bearing.turned(start, degrees * 3600), distance: 33.33 }
  })

  expect first(traverse.walk(Deed { calls })) is none
}
