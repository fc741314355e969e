import random
import ./bearing { Bearing }
import ./deed { Call, Deed, Length }
import ./parcels

fn first_in(source: Str) -> Crossing? { first(traverse.walk(deed.read(source))) }

test "a bow tie crosses, whether a call or the gap completes it" {
  expect first_in("N 90 0 0 E 10\nN 30 0 0 W 20\nN 90 0 0 E 10\nS 30 0 0 W 20")
    == Crossing { earlier: 2, later: 4 }
  expect first_in("N 90 0 0 E 10\nN 30 0 0 W 20\nN 90 0 0 E 10")
    == Crossing { earlier: 2, later: none }
}

test "a slight overshoot of the first call is let pass, and a large one isn't" {
  start = "N 0 0 0 E 100\nN 90 0 0 E 100"
  expect first_in("{start}\nS 0 0 0 E 99.9\nN 90 0 0 W 100.1") is none
  expect first_in("{start}\nS 0 0 0 E 80\nN 90 0 0 W 120") == Crossing { earlier: 1, later: 4 }
}

test "rounding doesn't make a closed or retraced boundary cross" (start: Bearing) {
  // This is a triangle with a spur that goes out and back from one corner.
  calls = [0, 17, 197, 120, 240].map(degrees => {
    parcels.line(bearing.turned(start, degrees * 3600), 33.33)
  })

  expect first(traverse.walk(Deed { calls })) is none
}

test "an irregular parcel or a creek isn't said to cross itself" (seed: Int) {
  calls = each(parcels.irregular(seed), parcels.creek(seed, 30))
  expect first(traverse.walk(Deed { calls })) is none
}

fn expect_search_agrees(seed: Int) {
  // Leaving out a call makes a wide gap, which other calls may cross too.
  var calls = parcels.irregular(seed), rng = random.new(seed)
  rng.shuffle(edit calls)
  _ = calls.pop()
  walked = traverse.walk(Deed { calls })
  ring = walked.corners + [walked.corners[0]]

  var expected = List<Crossing>()
  for i in 0..calls.size {
    for j in i + 2..=calls.size {
      (a, b, c, d) = (ring[i], ring[i + 1], ring[j], ring[j + 1])
      (from, to) = ((b - a).cross(c - a), (b - a).cross(d - a))
      if from * to >= 0.0 or (d - c).cross(a - c) * (d - c).cross(b - c) >= 0.0 { continue }

      loop_area = (c.mix(d, from / (from - to)) - a).cross(d - a).abs() / 2.0
      if i == 0 and j == calls.size - 1 and loop_area < walked.area / 1000.0 { continue }
      expected.push(Crossing { earlier: i + 1, later: if j < calls.size { j + 1 } else { none } })
    }
  }

  expect first(walked) == expected.first()
}

test "shuffled calls cross where a search of every pair says" (seed: Int) {
  expect_search_agrees(seed)
}

test "a slight overshoot doesn't hide a later crossing" { expect_search_agrees(5566281910583423) }

test "an overshoot that's too small to measure is let pass" {
  expect first_in("N 0 0 0 E 5280\nN 90 0 0 E 5280\nS 0 0 0 E 5279.99999\nN 90 0 0 W 5280.00001")
    is none
}

test "an overshoot of any size up to a foot leaves a square mile's area trusted" (start: Bearing) {
  (short, over) = (Length.units(10.pow(each(0..=6))), Length.units(10.pow(each(0..=6))))
  distances: [Length; 4] = [5280, 5280, 5280 - short, 5280 + over]
  calls = List.filled_by(4, i => {
    parcels.line(bearing.turned(start, i * 324_000), distances[i])
  })

  walked = traverse.walk(Deed { calls })
  expect first(walked) is none and not miscounts_land(walked)
}
