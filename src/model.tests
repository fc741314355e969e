// A slow, independent survey for tests to compare against. It shares no arithmetic with the
// program: it works to 256 bits, takes sines from their series, and finds the area by double
// meridian distances, as surveyors did by hand.
import big { Integer }
import vectors { Vec2, vec2 }
import ./deed { Call }
import ./parcels

// `steps` and `gap` are east and north, and the gap leads back to the beginning.
pub data Survey { steps: List<Vec2<F64>>, gap: Vec2<F64>, perimeter: F64, area: F64 }

const bits = 256
const pi_digits = "31415926535897932384626433832795028841971693993751058209749445923078164062862089"

pub fn survey(calls: [Call]) -> Survey {
  zero = Integer.from_int(0)
  one_unit = Integer.from_int(1_000_000).shl(bits)
  var east = zero, north = zero, doubled_area = zero, perimeter = 0.0
  var steps = List<Vec2<F64>>()
  for call in calls {
    (sine, cosine) = sine_and_cosine(parcels.course_of(call).bearing)
    (departure, latitude) = (
      sine.mul_int(parcels.course_of(call).distance.units),
      cosine.mul_int(parcels.course_of(call).distance.units),
    )
    doubled_area = doubled_area.add(east.mul_int(2).add(departure).mul(latitude))
    (east, north) = (east.add(departure), north.add(latitude))
    steps.push(vec2(ratio(departure, one_unit), ratio(latitude, one_unit)))
    perimeter += F64(parcels.course_of(call).distance)
  }

  // The line across the gap counts as one more call.
  doubled_area = doubled_area.sub(east.mul(north))
  Survey {
    steps,
    gap: -vec2(ratio(east, one_unit), ratio(north, one_unit)),
    perimeter,
    area: ratio(doubled_area.abs(), one_unit.mul(one_unit)) / 2.0,
  }
}

// The model's own error is about 1e-75 of the perimeter.
pub fn Survey.closes(self) -> Bool { @gap.length() < @perimeter * 1e-65 }

// Returns how many seconds a bearing is from the gap's, the shorter way round.
pub fn Survey.seconds_from_gap(self, bearing: Int) -> F64 {
  apart = (@gap.x.atan2(@gap.y).to_degrees() * 3600.0 - F64(bearing)).abs() % 1_296_000.0
  min(apart, 1_296_000.0 - apart)
}

fn sine_and_cosine(seconds: Int) -> (Integer, Integer) {
  pi = Integer.parse_decimal(pi_digits) else panic("these are digits")
  radians = quotient(
    pi.mul_int(seconds).shl(bits),
    Integer.from_int(10).pow(pi_digits.size - 1).mul_int(648_000),
  )

  // The terms of e^(ix) go in turn to the cosine, the sine, and their opposites.
  var sums = List.filled(4, Integer.from_int(0))
  var term = Integer.from_int(1).shl(bits), power = 0
  while not term.is_zero() {
    sums[power % 4] = sums[power % 4].add(term)
    power += 1
    term = quotient(term.mul(radians).shr(bits), Integer.from_int(power))
  }

  (sums[1].sub(sums[3]), sums[0].sub(sums[2]))
}

fn quotient(a: Integer, b: Integer) -> Integer {
  (a.div_rem_floor(b) else panic("no divisor is zero")).quotient
}

fn ratio(a: Integer, b: Integer) -> F64 { a.divide_to_float(b) else panic("a length is finite") }

test "the model gets figures that are known by hand" {
  open = survey(deed.read("N 0 0 0 E 100\nN 90 0 0 E 100\nS 0 0 0 E 96\nN 90 0 0 W 97").calls)
  expect open.gap == vec2(-3.0, -4.0) and open.area == 9606.0 and not open.closes()

  triangle = survey(deed.read("N 10 0 0 E 2\nS 50 0 0 E 2\nS 70 0 0 W 2").calls)
  expect triangle.closes() and triangle.area == (3.0).sqrt()
}
