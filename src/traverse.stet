// Walks a deed's calls, and measures the figure that they make.
import vectors { Vec2, vec2 }
import extra/space
import ./bearing { Bearing }
import ./closure
import ./deed { Call, Deed }

// East and north of the point of beginning, in the deed's unit and on the deed's basis.
pub type Point = Vec2<F64>

// A gap is measured down to one part in this many of the perimeter. A corner is good to about one
// part in 10^15, so that's as far as the gap's bearing can be trusted to about a second.
pub const finest_ratio = 1_000_000_000

// The line from the end of the last call back to the point of beginning.
pub data Gap { length: F64, bearing: Bearing }

// A faint misclosure is known to be above zero, but is too small to measure.
pub type Misclosure = zero | faint | measured(Gap)

// Call i runs from corner i to corner i + 1. The last corner is never moved to meet the first.
pub data Traverse { corners: List<Point>, misclosure: Misclosure, area: F64 }

pub fn walk(description: Deed) -> Traverse {
  claim result.corners.size == description.calls.size + 1

  // However small the floats make a gap, only an exact closure is called zero.
  claim (result.misclosure is :zero) == closure.closes(description.calls.map(call => call.course()))

  corners = corners_of(description.calls)
  misclosure = if closure.is_exact(description.calls.map(call => call.course())) {
    Misclosure.zero
  } else {
    measure_gap(corners[corners.size - 1], deed.to_float(description.perimeter()))
  }

  Traverse { corners, misclosure, area: signed_area(corners).abs() }
}

// Returns the east and north parts of a step of length 1.
pub fn heading(direction: Bearing) -> Point {
  cos_sin = space.direction_from_degrees(bearing.to_degrees(direction))
  vec2(cos_sin.y, cos_sin.x)
}

// Steps are added up in fixed point, so that rounding doesn't build up over a long description.
const fixed_one = 1 << 60

fn corners_of(calls: [Call]) -> List<Point> {
  claim result.size == calls.size + 1

  var corners: List<Point> = [vec2(0.0, 0.0)]
  var east: i128 = 0, north: i128 = 0
  for call in calls {
    step = heading(call.course().bearing)
    east += to_fixed_point(step.x) * call.course().distance.units
    north += to_fixed_point(step.y) * call.course().distance.units
    corners.push(vec2(F64(east), F64(north)) / (F64(fixed_one) * deed.steps_per_unit))
  }

  corners
}

fn to_fixed_point(part: F64) -> i128 {
  (part * F64(fixed_one)).round().to_int() else panic("a sine is between -1 and 1")
}

fn measure_gap(end: Point, perimeter: F64) -> Misclosure {
  length = end.length()
  if length * F64(finest_ratio) < perimeter { return :faint }

  degrees = space.angle_of(vec2(-end.y, -end.x)).to_degrees()
  seconds = (degrees * 3600.0).round().to_int() else panic("an angle is within half a turn")
  :measured(Gap { length, bearing: bearing.turned(0, seconds) })
}

// Returns the area inside the corners, with the last joined to the first. It's above zero if they
// run counterclockwise.
pub fn signed_area(corners: [Point]) -> F64 {
  var doubled = 0.0
  for i in 2..corners.size {
    doubled += (corners[i - 1] - corners[0]).cross(corners[i] - corners[0])
  }

  doubled / 2.0
}
