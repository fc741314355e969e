// A slow, independent survey for tests to compare against. It shares no arithmetic with the
// program: it works to 256 bits, takes sines from their series, and finds the area by double
// meridian distances, as surveyors did by hand.
import big { Integer }
import vectors { Vec2, vec2 }
import ./curve { Curve }
import ./deed { Call, Course }

// `steps` and `gap` are east and north, and the gap leads back to the beginning. `middles` lead
// from each call's start to its middle. `perimeter` has each arc as it's walked.
pub data Survey {
  steps: List<Vec2<F64>>,
  middles: List<Vec2<F64>>,
  gap: Vec2<F64>,
  perimeter: F64,
  area: F64,
}

const bits = 256
const pi_digits = "31415926535897932384626433832795028841971693993751058209749445923078164062862089"

pub fn survey(calls: [Call]) -> Survey {
  zero = Integer.from_int(0)
  one_unit = Integer.from_int(1_000_000).shl(bits)
  var east = zero, north = zero, doubled_area = zero, perimeter = 0.0, ahead = zero
  var steps = List<Vec2<F64>>(), middles = List<Vec2<F64>>()
  for call in calls {
    run = match call {
      :line(course) => run_line(course)
      :curve(given) => run_curve(given, ahead)
    }

    (departure, latitude) = run.to_end
    doubled_area =
      doubled_area.add(east.mul_int(2).add(departure).mul(latitude)).add(run.added_area)
    (east, north, ahead) = (east.add(departure), north.add(latitude), run.ending)
    steps.push(vec2(ratio(departure, one_unit), ratio(latitude, one_unit)))
    middles.push(vec2(ratio(run.to_middle.0, one_unit), ratio(run.to_middle.1, one_unit)))
    perimeter += ratio(run.length, one_unit)
  }

  // The line across the gap counts as one more call.
  doubled_area = doubled_area.sub(east.mul(north))
  Survey {
    steps,
    middles,
    gap: -vec2(ratio(east, one_unit), ratio(north, one_unit)),
    perimeter,
    area: ratio(doubled_area.abs(), one_unit.mul(one_unit)) / 2.0,
  }
}

// `ending` is in radians, clockwise from north. `added_area` is doubled.
type Run {
  to_end: (Integer, Integer),
  to_middle: (Integer, Integer),
  length: Integer,
  ending: Integer,
  added_area: Integer,
}

fn run_line(course: Course) -> Run {
  ending = radians_of(course.bearing)
  (sine, cosine) = sine_and_cosine(ending)
  to_end = (sine.mul_int(course.distance.units), cosine.mul_int(course.distance.units))
  Run {
    to_end,
    to_middle: (to_end.0.shr(1), to_end.1.shr(1)),
    length: Integer.from_int(course.distance.units).shl(bits),
    ending,
    added_area: Integer.from_int(0),
  }
}

// Goes by way of the center, which the program never does.
fn run_curve(given: Curve, ahead: Integer) -> Run {
  clockwise = if given.turn is :right { 1 } else { -1 }
  angle = central_angle(given)
  turn = angle.mul_int(clockwise)
  start = if given.chord is some(chord) {
    radians_of(chord.bearing).sub(turn.shr(1))
  } else {
    ahead
  }

  [from, middle, to] = [start, start.add(turn.shr(1)), start.add(turn)].map(way => {
    (sine, cosine) = sine_and_cosine(way)
    (cosine.mul_int(-clockwise * given.radius.units), sine.mul_int(clockwise * given.radius.units))
  }) else panic("there are three")

  sector_less_triangle = angle.sub(sine_and_cosine(angle).0).mul_int(given.radius.units)
  Run {
    to_end: (to.0.sub(from.0), to.1.sub(from.1)),
    to_middle: (middle.0.sub(from.0), middle.1.sub(from.1)),
    length: angle.mul_int(given.radius.units),
    ending: start.add(turn),
    added_area: sector_less_triangle.mul_int(-clockwise * given.radius.units).shl(bits),
  }
}

fn central_angle(given: Curve) -> Integer {
  radius = Integer.from_int(given.radius.units)
  by_arc = quotient(Integer.from_int((given.arc else 0).units).shl(bits), radius)
  chord = given.chord else return by_arc
  half_turn = radians_of(648_000)

  // Newton's method finds the angle whose sine is half of the chord over the radius.
  target = quotient(Integer.from_int(chord.distance.units).shl(bits - 1), radius)
  var half = target
  for _ in 0..200 {
    (sine, cosine) = sine_and_cosine(half)
    correction = quotient(target.sub(sine).shl(bits), cosine)
    half = half.add(correction)
    if correction.abs().shr(120).is_zero() { break }
  }

  if by_arc.compare(half_turn) > 0 { half_turn.sub(half).shl(1) } else { half.shl(1) }
}

// The model's own error is about 1e-75 of the perimeter.
pub fn Survey.closes(self) -> Bool { @gap.length() < @perimeter * 1e-65 }

// Returns how many seconds a bearing is from the gap's, the shorter way round.
pub fn Survey.seconds_from_gap(self, bearing: Int) -> F64 {
  apart = (@gap.x.atan2(@gap.y).to_degrees() * 3600.0 - F64(bearing)).abs() % 1_296_000.0
  min(apart, 1_296_000.0 - apart)
}

fn radians_of(seconds: Int) -> Integer {
  pi = Integer.parse_decimal(pi_digits) else panic("these are digits")
  quotient(
    pi.mul_int(seconds).shl(bits),
    Integer.from_int(10).pow(pi_digits.size - 1).mul_int(648_000),
  )
}

fn sine_and_cosine(angle: Integer) -> (Integer, Integer) {
  radians = (angle.div_rem_floor(radians_of(1_296_000)) else panic("a turn isn't zero")).remainder

  // The terms of e^(ix) go in turn to the cosine, the sine, and their opposites.
  var sums = List.filled(4, Integer.from_int(0))
  var term = Integer.from_int(1).shl(bits), power = 0
  while not term.is_zero() {
    sums[power % 4] = sums[power % 4].add(term)
    power += 1
    term = quotient(term.mul(radians).shr(bits), Integer.from_int(power))
  }

  (sums[1].sub(sums[3]), sums[0].sub(sums[2]))
}

fn quotient(a: Integer, b: Integer) -> Integer {
  (a.div_rem_floor(b) else panic("no divisor is zero")).quotient
}

fn ratio(a: Integer, b: Integer) -> F64 { a.divide_to_float(b) else panic("a length is finite") }

test "the model gets figures that are known by hand" {
  open = survey(deed.read("N 0 0 0 E 100\nN 90 0 0 E 100\nS 0 0 0 E 96\nN 90 0 0 W 97").calls)
  expect open.gap == vec2(-3.0, -4.0) and open.area == 9606.0 and not open.closes()

  triangle = survey(deed.read("N 10 0 0 E 2\nS 50 0 0 E 2\nS 70 0 0 W 2").calls)
  expect triangle.closes() and triangle.area == (3.0).sqrt()
}

test "the model gets a quarter circle's area, whichever way it bulges" {
  corner = deed.read("S 0 0 0 E 10\nN 90 0 0 E 10\nN 0 0 0 E 0.000001").calls
  quarter = survey(corner + [Call.curve(Curve { turn: :left, radius: 10, arc: 15.707963 })])
  expect quarter.gap.length() < 1e-5 and (quarter.area - 78.5398).abs() < 1e-4

  chord = Course { bearing: 1_134_000, distance: 14.142136 }
  notch = survey(corner + [Call.curve(Curve { turn: :right, radius: 10, chord })])
  expect notch.gap.length() < 1e-5 and (notch.area - 21.4602).abs() < 1e-4
}
