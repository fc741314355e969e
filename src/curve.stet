// A circular curve as a deed gives it, and the figures that follow from it.
import big { Integer }
import ./deed { Course, Distance, Length }

// `sign` is 1 for a counterclockwise turn.
pub table Turn | sign: F64 {
  left         | 1.0
  right        | -1.0
}

// These are the deed's own figures, and nothing that's worked out is stored here.
pub data Curve { turn: Turn, radius: Distance, arc: Distance? = none, chord: Course? = none }
  where (arc is not none or chord is not none)
    and (chord is not some(course) or fits_diameter(course.distance, radius))

pub fn fits_diameter(chord: Distance, radius: Distance) -> Bool { chord - radius <= radius }

// A ratio of two Lengths can be nearer to pi than a float can tell, but not this near.
const pi_digits = "314159265358979323846264338327950288419716939937510582097494"

pub fn is_over_half_turns(arc: Distance, radius: Distance, half_turns: Int) -> Bool {
  pi = Integer.parse_decimal(pi_digits) else panic("these are digits")
  scaled_arc = Integer.from_int(10).pow(pi_digits.size - 1).mul_int(arc.units)
  scaled_arc.compare(pi.mul_int(radius.units).mul_int(half_turns)) > 0
}

// Returns the angle that the curve turns through, in radians. A given chord governs.
pub fn Curve.central_angle(self) -> F64 {
  chord = @chord?.distance else return angle_of_arc(@arc else panic("it has one or both"), @radius)

  // An arcsine would lose half of its digits near a semicircle.
  spare = F64(2 * i128(@radius.units) - chord.units)
  to_center = (spare * F64(2 * i128(@radius.units) + chord.units)).sqrt()
  is_longer = @arc is some(arc) and is_over_half_turns(arc, @radius, 1)
  2.0 * F64(chord.units).atan2(if is_longer { -to_center } else { to_center })
}

fn angle_of_arc(arc: Distance, radius: Distance) -> F64 { F64(arc.units) / F64(radius.units) }

// Returns the given arc, or else the one that's worked out. That's none if no Length can hold it.
pub fn Curve.arc_length(self) -> Length? {
  claim if @arc is some(arc) { result == some(arc) }

  if @arc is some(arc) { return arc }
  chord = @chord?.distance else panic("it has one or both")
  chord.checked_add(rounded_like(excess(@radius, @central_angle()), chord))
}

// Returns the given chord's length, or else the one that's worked out.
pub fn Curve.chord_length(self) -> Length {
  claim if @chord is some(chord) { result == chord.distance }

  @chord?.distance else chord_of_arc(@arc else panic("it has one or both"), @radius)
}

pub fn chord_of_arc(arc: Distance, radius: Distance) -> Length {
  (arc - rounded_like(excess(radius, angle_of_arc(arc, radius)), arc)).abs()
}

// A given chord may be this far from the one that the radius and the given arc make.
const chord_tolerance: Length = 0.02

pub fn Curve.disagrees(self) -> Bool {
  claim if result { @arc is not none and @chord is not none }

  (some(arc), some(chord)) = (@arc, @chord) else return false
  (stated, actual) = (arc - chord.distance, excess(@radius, angle_of_arc(arc, @radius)))
  actual < deed.to_float(stated - chord_tolerance)
    or actual > deed.to_float(stated + chord_tolerance)
}

// Returns how much longer an arc is than its chord. Lengths are worked out by way of this, since
// the two may be too nearly equal for floats to subtract.
fn excess(radius: Distance, angle: F64) -> F64 {
  2.0 * deed.to_float(radius) * minus_sine(angle / 2.0)
}

// Returns `angle - angle.sin()`, with all of its digits even if the angle is tiny.
pub fn minus_sine(angle: F64) -> F64 {
  if angle.abs() > 1.0 { return angle - angle.sin() }
  var series = 1.0
  for n in reverse 2..10 {
    series = 1.0 - series * angle * angle / F64(2 * n * (2 * n + 1))
  }

  series * angle * angle * angle / 6.0
}

// Rounds to as many places as `source` is shown with.
fn rounded_like(length: F64, source: Length) -> Length {
  Length.read(length.to_fixed(deed.places(source))) else panic("it's no longer than its source")
}
