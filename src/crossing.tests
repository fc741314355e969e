import random
import ./bearing { Bearing }
import ./deed { Call, Deed, Length }
import ./parcels

fn first_in(source: Str) -> Crossing? { first(traverse.walk(deed.read(source))) }

test "a bow tie crosses, whether a call or the gap completes it" {
  expect first_in("N 90 0 0 E 10\nN 30 0 0 W 20\nN 90 0 0 E 10\nS 30 0 0 W 20")
    == Crossing { earlier: 2, later: 4 }
  expect first_in("N 90 0 0 E 10\nN 30 0 0 W 20\nN 90 0 0 E 10")
    == Crossing { earlier: 2, later: none }
}

test "a slight overshoot of the first call is let pass, and a large one isn't" {
  start = "N 0 0 0 E 100\nN 90 0 0 E 100"
  expect first_in("{start}\nS 0 0 0 E 99.9\nN 90 0 0 W 100.1") is none
  expect first_in("{start}\nS 0 0 0 E 80\nN 90 0 0 W 120") == Crossing { earlier: 1, later: 4 }
}

test "rounding doesn't make a closed or retraced boundary cross" (start: Bearing) {
  // This is a triangle with a spur that goes out and back from one corner.
  calls = [0, 17, 197, 120, 240].map(degrees => {
    parcels.line(bearing.turned(start, degrees * 3600), 33.33)
  })

  expect first(traverse.walk(Deed { calls })) is none
}

test "an irregular parcel or a creek isn't said to cross itself" (seed: Int) {
  calls = each(parcels.irregular(seed), parcels.creek(seed, 30))
  expect first(traverse.walk(Deed { calls })) is none
}

fn expect_search_agrees(seed: Int) {
  // Leaving out a call makes a wide gap, which other calls may cross too.
  var calls = parcels.irregular(seed), rng = random.new(seed)
  rng.shuffle(edit calls)
  _ = calls.pop()
  walked = traverse.walk(Deed { calls })
  ring = walked.corners + [walked.corners[0]]

  var expected = List<Crossing>()
  for i in 0..calls.size {
    for j in i + 2..=calls.size {
      (a, b, c, d) = (ring[i], ring[i + 1], ring[j], ring[j + 1])
      (from, to) = ((b - a).cross(c - a), (b - a).cross(d - a))
      if from * to >= 0.0 or (d - c).cross(a - c) * (d - c).cross(b - c) >= 0.0 { continue }

      loop_area = (c.mix(d, from / (from - to)) - a).cross(d - a).abs() / 2.0
      if i == 0 and j == calls.size - 1 and loop_area < walked.area / 1000.0 { continue }
      expected.push(Crossing { earlier: i + 1, later: if j < calls.size { j + 1 } else { none } })
    }
  }

  expect first(walked) == expected.first()
}

test "shuffled calls cross where a search of every pair says" (seed: Int) {
  expect_search_agrees(seed)
}

test "a slight overshoot doesn't hide a later crossing" { expect_search_agrees(5566281910583423) }

test "an overshoot that's too small to measure is let pass" {
  expect first_in("N 0 0 0 E 5280\nN 90 0 0 E 5280\nS 0 0 0 E 5279.99999\nN 90 0 0 W 5280.00001")
    is none
}

test "an overshoot of any size up to a foot leaves a square mile's area trusted" (start: Bearing) {
  (short, over) = (Length.units(10.pow(each(0..=6))), Length.units(10.pow(each(0..=6))))
  distances: [Length; 4] = [5280, 5280, 5280 - short, 5280 + over]
  calls = List.filled_by(4, i => {
    parcels.line(bearing.turned(start, i * 324_000), distances[i])
  })

  walked = traverse.walk(Deed { calls })
  expect first(walked) is none and not miscounts_land(walked)
}

test "chords cross nothing" {
  // The spur stops short of the arc, well beyond its chord.
  spur = "N 90 0 0 W 50\nN 0 0 0 E 60\nS 0 0 0 E 60\nN 90 0 0 W 50"
  lot = "N 0 0 0 E 20\ncurve right, radius 50, chord N 90 0 0 E 100\nS 0 0 0 E 20\n{spur}"
  expect first_in(lot) is none
  expect first_in(lot.replace(" 60", " 70")) is none
  expect first_in(lot.replace(" 60", " 70.000001")) == Crossing { earlier: 2, later: 5 }
}

test "an arc may touch a line, but not dip through it" {
  lot = "N 0 0 0 E 50\ncurve left, radius 50, chord N 90 0 0 E 100\nS 0 0 0 E 50\nN 90 0 0 W 100"
  expect first_in(lot) is none
  expect first_in(lot.replace("E 50", "E 49.99")) == Crossing { earlier: 2, later: 4 }
}

test "a curve can cross the call next to it, or the gap" {
  expect first_in("N 0 0 0 E 100\ncurve left, radius 30, chord S 10 0 0 E 59")
    == Crossing { earlier: 1, later: 2 }
  expect first_in("N 90 0 0 E 100\nN 0 0 0 E 100\ncurve left, radius 30, arc 170")
    == Crossing { earlier: 3, later: none }
}

test "a clipped corner isn't crossed by the rounding of its chord" (start: Bearing) {
  // The true chord is 35.3553.
  ways = [0, 90, 225].map(degrees => bearing.text(bearing.turned(start, degrees * 3600)))
  sides = [
    "{ways[0]} 25",
    "{ways[1]} 25",
    "curve left, radius 25, chord {ways[2]} {each(35.35, 35.36)}",
  ]
  at = each(0..3)
  expect first_in((sides[at..] + sides[..at]).join("\n")) is none
}

// Returns the first pair of sides whose short straight pieces cross, other than in an overshoot.
fn first_by_pieces(walked: Traverse) -> Crossing? {
  sides =
    traverse.ring_of(walked.corners, walked.legs).map(side => side.points(1e-5 * side.length()))
  gap = sides.size - 1
  for i, these in sides {
    for j in i + 1..sides.size {
      for (point, here, there) in parcels.crossings(these, sides[j]) {
        by_beginning = sides[j][there..] + sides[j + 1..].join([]) + these[..here] + [point]
        by_end = these[here..] + sides[j][..there] + [point]
        limit = walked.area / 1000.0
        if i == 0 and j == gap - 1 and parcels.area_inside(by_beginning) < limit { continue }
        if j == gap and (i == 0 or i == gap - 1) {
          around = parcels.area_inside(if i == 0 { by_beginning } else { by_end })
          radius = walked.legs[i].bend?.radius else panic("a line can't cut its neighbor")
          is_short = walked.corners[gap].length().powi(3) < 12.0 * radius * limit
          if around < if is_short { limit } else { min(limit / 1000.0, 0.001) } { continue }
        }

        return Crossing { earlier: i + 1, later: if j < gap { j + 1 } else { none } }
      }
    }
  }

  none
}

test "winding calls cross where their short pieces first do" {
  walked = traverse.walk(Deed { calls: parcels.winding(each(0..300)) })
  expect first(walked) == first_by_pieces(walked)
}

test "a long gap that clips a curve isn't an overshoot, however small the loop" {
  // The gap runs back 132 feet, nearly along the curve's end, and cuts off under a thousandth.
  lot = "N 90 0 0 W 100\nN 0 0 0 E 300\nN 90 0 0 E 200\nS 0 0 0 E 285"
  expect first_in("{lot}\ncurve left, radius 30, chord S 65 0 0 E 35.5")
    == Crossing { earlier: 5, later: none }
}
