// The exact lengths in these tests were worked out to 50 digits by another program.
import math { pi }

fn curve_of(radius: Distance, arc: Distance?, chord: Distance?) -> Curve {
  Curve { turn: :right, radius, arc, chord: chord.map(distance => Course { bearing: 0, distance }) }
}

test "an arc is worked out to as many places as its chord is shown with" {
  expect curve_of(50, none, 60).arc_length() == some(64.35)
  expect curve_of(120, none, 71.125).arc_length() == some(72.210)
  expect curve_of(50, none, 100).arc_length() == some(157.08)
  expect curve_of(50, none, 99.999999).arc_length() == some(157.065491)
  expect curve_of(9_000_000_000_000, none, 0.000001).arc_length() == some(0.000001)
  expect curve_of(4_000_000_000_000, none, 8_000_000_000_000).arc_length() is none
}

test "a chord is worked out to as many places as its arc is shown with" {
  expect curve_of(25, 39.27, none).chord_length() == 35.36
  expect curve_of(85.5, 52.4, none).chord_length() == 51.58
  expect curve_of(50, 294.81, none).chord_length() == 19.23
  expect curve_of(50, 314.159, none).chord_length() == 0
  expect curve_of(1_000_000_000, 1_000_000.000001, none).chord_length() == 999_999.958334
}

test "a worked-out length keeps its places" {
  expect deed.Unit.meters.length_text_like(72.21, 71.125) == "72.210 m"
}

test "the arc to a chord is the shorter one, unless the given arc is over half the circle" {
  shorter = 2.0 * (0.6).asin()
  expect curve_of(50, none, 60).central_angle().is_near(shorter, 1e-15)
  expect curve_of(50, 157.079632, 60).central_angle().is_near(shorter, 1e-15)
  expect curve_of(50, 157.079633, 60).central_angle().is_near(2.0 * pi - shorter, 1e-15)
}

test "a half or a full circle is told exactly, where floats can't tell" {
  radius: Distance = 1_000_000_000_000
  expect not is_over_half_turns(3_141_592_653_589.793238, radius, 1)
  expect is_over_half_turns(3_141_592_653_589.793239, radius, 1)
  expect not is_over_half_turns(6_283_185_307_179.586476, radius, 2)
  expect is_over_half_turns(6_283_185_307_179.586477, radius, 2)
}

test "a chord may be 0.02 from the unrounded one, and no more" {
  // This arc's chord is 35.3554040, which is shown as 35.36.
  expect not curve_of(25, 39.27, each(35.335404, 35.36, 35.375403)).disagrees()
  expect curve_of(25, 39.27, each(1, 35.335403, 35.375404, 35.38, 50)).disagrees()
}

test "however flat an arc is, its chord is shorter" {
  radius: Distance = each(1_000_000_000, 9_000_000_000_000)
  expect curve_of(radius, 100, 100.02).disagrees()
  expect not curve_of(radius, 100, 99.98).disagrees()
}

type Radius = Distance where 1 <= it <= 100_000

test "the check agrees with plain trigonometry" (radius: Radius, share: u16, off: i8) {
  arc = Length.units(1 + radius.units * Int(share) / 10_431)
  expected = 2.0 * F64(radius) * (F64(arc) / F64(radius) / 2.0).sin()
  chord = Length.read((expected + F64(off) * 0.0007).to_fixed(6)) else panic("it's a number")
  if chord <= 0 or not fits_diameter(chord, radius) { return }

  expect curve_of(radius, arc, chord).disagrees() == (Int(off).abs() > 28)
  expect (F64(curve_of(radius, arc, none).chord_length()) - expected).abs()
    < 0.501 * (0.1).powi(deed.places(arc))
}
