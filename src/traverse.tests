import ./deed { Course }
import ./model
import ./parcels { SideLength, Steps }

fn walk_text(source: Str) -> Traverse { walk(deed.read(source)) }

test "each quadrant leads the right way" {
  (call, east, north) = each(
    ("N 30 0 0 E 2", 1.0, 1.7320508),
    ("S 30 0 0 E 2", 1.0, -1.7320508),
    ("S 30 0 0 W 2", -1.0, -1.7320508),
    ("N 30 0 0 W 2", -1.0, 1.7320508),
  )
  expect (walk_text(call).corners[1] - vec2(east, north)).length() < 1e-7
}

// Floats can hold a rectangle's area to four places only if its sides are this short.
type ShortLength = SideLength where it <= 100_000

test "a rectangle closes, and has its area either way round" (
  start: Bearing,
  a: ShortLength,
  b: ShortLength,
) {
  turn = each(bearing.quarter_turn, -bearing.quarter_turn)
  calls = List.filled_by(4, i => {
    parcels.line(bearing.turned(start, i * turn), if i % 2 == 0 { a } else { b })
  })

  walked = walk(Deed { calls })
  expect walked.misclosure is :zero
  expect (walked.area - deed.to_float(a) * deed.to_float(b)).abs() < 1e-4
}

test "a gap leads from the last corner back to the beginning" {
  walked = walk_text("N 0 0 0 E 100\nN 90 0 0 E 100\nS 0 0 0 E 96\nN 90 0 0 W 97")
  expect walked.corners[4] == vec2(3.0, 4.0)
  expect walked.misclosure is :measured(gap)
    and gap.length == 5.0
    and bearing.text(gap.bearing) == `S 36°52'12" W`
  expect walked.area == 9606.0
}

test "a single call misses by itself, reversed" (course: Course) {
  expect walk(Deed { calls: [:line(course)] }).misclosure is :measured(gap)
    and gap.bearing == bearing.turned(course.bearing, bearing.half_turn)
}

test "a gap of a millionth is measured" {
  expect walk_text("N 10 0 0 E 100.000001\nS 10 0 0 W 100").misclosure is :measured(gap)
    and (gap.length - 1e-6).abs() < 1e-12
    and bearing.text(gap.bearing) == `S 10°00'00" W`
}

test "a gap that floats can't see is still not zero" {
  // These are the fourth differences of a circle, which miss by about 5e-22.
  walked = walk_text("N 0 0 0 E 6\nS 0 0 1 E 4\nS 0 0 1 W 4\nN 0 0 2 E 1\nN 0 0 2 W 1")
  expect walked.corners[5].length() < 1e-14
  expect walked.misclosure is :faint
}

// A corner is good to about one part in 10^15 of the perimeter, and the limits here follow from
// that.
fn expect_model_agrees(calls: [Call]) {
  (walked, expected) = (walk(Deed { calls }), model.survey(calls))
  error = expected.perimeter * 2e-15
  expect (walked.area - expected.area).abs() <= error * expected.perimeter
  for i, step in expected.steps {
    expect (walked.corners[i + 1] - walked.corners[i] - step).length() <= error
  }

  has_every_chord = calls.all(call => call is not :curve(given) or given.chord is not none)
  expect (walked.misclosure is :zero) == (has_every_chord and expected.closes())
  match walked.misclosure {
    :zero => {}
    :faint | :uncertain => expect expected.gap.length() < expected.perimeter / 1e9 + error
    :measured(gap) => {
      expect (gap.length - expected.gap.length()).abs() <= error
      expect expected.seconds_from_gap(gap.bearing) < 1.0
    }
  }
}

test "an irregular parcel's area and gap agree with the model's" (seed: Int) {
  expect_model_agrees(parcels.irregular(seed))
}

test "any calls' area and gap agree with the model's" (steps: Steps) {
  expect_model_agrees(parcels.calls_of(steps))
}

test "a gap near the limit of measuring agrees with the model's" (way: Bearing, start: Bearing) {
  // The triangle's perimeter is 3,000, so the limit is 3 millionths.
  triangle = [0, 432_000, 864_000].map(turn => { parcels.line(bearing.turned(start, turn), 1000) })

  expect_model_agrees(triangle + [parcels.line(way, each(0.000002, 0.000004))])
}

test "curves' ends, area and gap agree with the model's" (seed: Int) {
  expect_model_agrees(each(parcels.bent(seed, 6.0), parcels.winding(seed)))
}

test "a curve's chord has its bearing, to the nearest second" (seed: Int) {
  calls = parcels.winding(seed)
  steps = model.survey(calls).steps
  for i, leg in walk(Deed { calls }).legs {
    way = steps[i].normalize_or_zero()
    expect (heading(leg.bearing) - way).length() < (0.5001 / 3600.0).to_radians()
  }
}
