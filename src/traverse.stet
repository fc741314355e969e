// Walks a deed's calls, and measures the figure that they make.
import vectors { Vec2, vec2 }
import extra/space
import ./bearing { Bearing }
import ./closure
import ./curve { Curve }
import ./deed { Call, Deed, Length }
import ./segment { Bend, Segment }

// East and north of the point of beginning, in the deed's unit and on the deed's basis.
pub type Point = Vec2<F64>

// A gap is measured down to one part in this many of the perimeter. A corner is good to about one
// part in 10^15, so that's as far as the gap's bearing can be trusted to about a second.
pub const finest_ratio = 1_000_000_000

// The line from the end of the last call back to the point of beginning.
pub data Gap { length: F64, bearing: Bearing }

// A faint misclosure is known to be above zero, but is too small to measure. An uncertain one is as
// small, and may be zero.
pub type Misclosure = zero | faint | uncertain | measured(Gap)

// How a call runs between its corners. A curve's `bearing` is its chord's, to the nearest second.
pub data Leg { bearing: Bearing, bend: Bend? = none }

// Call i runs from corner i to corner i + 1. The last corner is never moved to meet the first.
pub data Traverse { corners: List<Point>, legs: List<Leg>, misclosure: Misclosure, area: F64 }

pub fn walk(description: Deed) -> Traverse {
  claim result.corners.size == description.calls.size + 1
  claim are_legs_of(result.legs, description.calls)

  // However small the floats make a gap, only an exact closure is called zero. That can only be
  // judged if every curve has a chord.
  spec has_every_chord = description.courses().size == description.calls.size
  claim (result.misclosure is :zero) == (has_every_chord and closure.closes(description.courses()))
  claim if has_every_chord {
    result.misclosure is not :uncertain
  } else {
    result.misclosure is not :faint
  }

  legs = legs_of(description.calls)
  corners = corners_of(description.calls, legs)
  courses = description.courses()
  can_judge = courses.size == description.calls.size
  misclosure = if can_judge and closure.is_exact(courses) {
    Misclosure.zero
  } else if measure_gap(corners[corners.size - 1], description.perimeter()) is some(gap) {
    :measured(gap)
  } else if can_judge {
    :faint
  } else {
    :uncertain
  }

  Traverse { corners, legs, misclosure, area: segment.signed_area(ring_of(corners, legs)).abs() }
}

pub fn side_of(corners: [Point], legs: [Leg], call: Int) -> Segment {
  Segment { from: corners[call], to: corners[call + 1], bend: legs[call].bend }
}

// Returns each call's side, and then the line across the gap, even if that has no length.
pub fn ring_of(corners: [Point], legs: [Leg]) -> List<Segment> {
  var ring = List.filled_by(legs.size, i => side_of(corners, legs, i))
  ring.push(Segment { from: corners[legs.size], to: corners[0] })
  ring
}

// Returns the east and north parts of a step of length 1.
pub fn heading(direction: Bearing) -> Point { step_toward(bearing.to_degrees(direction)) }

fn step_toward(degrees: F64) -> Point {
  cos_sin = space.direction_from_degrees(degrees)
  vec2(cos_sin.y, cos_sin.x)
}

// Whether just the curves bend, and each bearing that the deed gives is kept.
pub spec fn are_legs_of(legs: [Leg], calls: [Call]) -> Bool {
  legs.size == calls.size and every i, call in calls {
    (legs[i].bend is none) == (call is :line(_))
      and if call.course() is some(given) { legs[i].bearing == given.bearing }
  }
}

fn legs_of(calls: [Call]) -> List<Leg> {
  claim are_legs_of(result, calls)

  var legs = List<Leg>(), ahead = 0.0  // This is the way that the last call ended, in degrees.
  for call in calls {
    match call {
      :line(course) => {
        legs.push(Leg { bearing: course.bearing })
        ahead = bearing.to_degrees(course.bearing)
      }
      :curve(given) => legs.push(walk_curve(given, edit ahead))
    }
  }

  legs
}

// A curve makes half of its turn before it's running the way that its chord does.
fn walk_curve(given: Curve, edit ahead: F64) -> Leg {
  sweep = given.central_angle() * given.turn.sign
  half = -sweep.to_degrees() / 2.0
  across = if given.chord is some(chord) { bearing.to_degrees(chord.bearing) } else { ahead + half }
  ahead = (across + half).floor_mod(360.0)
  Leg {
    bearing: given.chord?.bearing else nearest_bearing(across),
    bend: Bend { leaving: step_toward(across - half), radius: deed.to_float(given.radius), sweep },
  }
}

fn nearest_bearing(degrees: F64) -> Bearing {
  bearing.turned(0, (degrees * 3600.0).round().to_int() else panic("an angle is finite"))
}

// Steps are added up in fixed point, so that rounding doesn't build up over a long description.
const fixed_one = 1 << 60

fn corners_of(calls: [Call], legs: [Leg]) -> List<Point> {
  claim result.size == calls.size + 1

  var corners: List<Point> = [vec2(0.0, 0.0)]
  var east: i128 = 0, north: i128 = 0
  for i, call in calls {
    (step, length) = step_of(call, legs[i])
    east += to_fixed_point(step.x) * length.units
    north += to_fixed_point(step.y) * length.units
    corners.push(vec2(F64(east), F64(north)) / (F64(fixed_one) * deed.steps_per_unit))
  }

  corners
}

// Returns the way to a call's end as a step, and the length that the deed multiplies that by.
fn step_of(call: Call, leg: Leg) -> (Point, Length) {
  if call.course() is some(course) { return (heading(course.bearing), course.distance) }
  bend = leg.bend else panic("only a curve has no course")
  (bend.chord_to(1.0) / deed.to_float(call.length()), call.length())
}

fn to_fixed_point(part: F64) -> i128 {
  (part * F64(fixed_one)).round().to_int() else panic("a sine is between -1 and 1")
}

// Returns none for a gap that's too small to measure.
fn measure_gap(end: Point, perimeter: Length) -> Gap? {
  length = end.length()
  if length * F64(finest_ratio) < deed.to_float(perimeter) { return none }
  Gap { length, bearing: nearest_bearing(space.angle_of(vec2(-end.y, -end.x)).to_degrees()) }
}
