// A parsed description, and the file that holds one.
import ./bearing { Bearing }
import ./curve { Curve, Turn }

pub type Length = Decimal(6)
pub type Distance = Length where it > 0

// A Length is a whole number of millionths.
pub const steps_per_unit = 1e6

// Foot-based units give areas in acres, and meters give them in hectares.
pub table Unit | symbol: Str | land_unit: Str | squares_per_land_unit: F64 {
  feet         | "ft"        | "acres"        | 43_560.0
  meters       | "m"         | "hectares"     | 10_000.0
  chains       | "ch"        | "acres"        | 10.0
  rods         | "rd"        | "acres"        | 160.0
  links        | "lk"        | "acres"        | 100_000.0
}

// A straight line, or the chord of a curve.
pub data Course { bearing: Bearing, distance: Distance }

pub type Call = line(Course) | curve(Curve)

// `north` is the true bearing of the direction that the deed calls north.
pub data Basis { north: Bearing, name: Text? = none }

pub data Deed { title: Text? = none, unit: Unit = :feet, basis: Basis? = none, calls: List<Call> }
  where calls.size > 0 and calls[0].course() is not none

pub table Problem | message: Str {
  bad_bearing     | `expected a bearing of at most 90°, such as N 45°30'00" E or N 45-30-00 E`
  bad_distance    | "expected a distance above 0 with at most 6 decimal places, such as 210.50"
  bad_curve       | "expected curve left or curve right, a radius, and then an arc, a chord or both, as in: curve left, radius 50, arc 64.35, chord N 90-00-00 W 60"
  long_chord      | "the chord is longer than the curve's diameter"
  long_arc        | "the arc is a full circle or more"
  no_tangent      | "a first call needs a chord, since there's no earlier call for it to be tangent to"
  bad_unit        | "expected feet, meters, chains, rods or links"
  bad_line_end    | "expected each line to end with LF or CR LF"
  unknown_field   | "expected title:, unit:, basis: or a call"
  repeated_field  | "an earlier line already gave this"
  too_long        | "the distances add up to more than 9 trillion"
}

pub type Error = bad_line(number: Int, problem: Problem) | no_calls

pub Error is Shown {
  fn text(self) -> Text {
    match self {
      :bad_line(number, problem) => "line {number}: {problem.message}"
      :no_calls => "the description has no calls"
    }
  }
}

// This keeps every sum of a deed's distances within a Length.
const max_total: Length = 9_000_000_000_000

type Draft {
  title: Text? = none,
  unit: Unit? = none,
  basis: Basis? = none,
  calls: List<Call> = [],
  total: Length = 0,
}

pub fn read(source: Str) -> Deed {
  var draft = Draft {}
  for index, line in source.trim_prefix("\u{feff}").lines() {
    draft.add_line(line.trim()) catch problem { fail Error.bad_line(index + 1, problem) }
  }

  if draft.calls.is_empty() { fail Error.no_calls }
  Deed { title: draft.title, unit: draft.unit else :feet, basis: draft.basis, calls: draft.calls }
}

// Some editors end a line at these and some don't, so what follows one may or may not be a call.
const other_line_ends = ["\r", "\u{b}", "\u{c}", "\u{85}", "\u{2028}", "\u{2029}"]

fn Draft.add_line(edit self, line: Str) {
  if other_line_ends.any(end => line.contains(end)) { fail Problem.bad_line_end }
  if line.is_empty() or line.starts_with("#") { return }
  (field, some(value)) = line.cut(':') else return @add_call(read_call(line))

  match field.trim() {
    "title" => set_once(edit @title, "{value.trim()}")
    "unit" => set_once(edit @unit, Unit.from_name(value.trim()) else fail Problem.bad_unit)
    "basis" => set_once(edit @basis, read_basis(value))
    else => fail Problem.unknown_field
  }
}

fn Draft.add_call(edit self, call: Call) {
  if @calls.is_empty() and call.course() is none { fail Problem.no_tangent }
  if call is :curve(given) and given.arc_length() is none { fail Problem.too_long }

  // A given chord may be longer than the arc that's given with it.
  length = max(call.length(), call.course()?.distance else 0)
  if length > max_total - @total { fail Problem.too_long }
  @total += length
  @calls.push(call)
}

fn set_once<T>(edit field: T?, take value: T) {
  if field is not none { fail Problem.repeated_field }
  field = value
}

fn read_call(line: Str) -> Call {
  if line.starts_with("curve") { :curve(read_curve(line)) } else { :line(read_course(line)) }
}

// The bearing runs through its E or W, and the distance is the rest.
fn read_course(source: Str) -> Course {
  side = source.bytes.find_where(byte => byte is 'E' | 'W') else fail Problem.bad_bearing
  direction = bearing.read(source[..side + 1]) else fail Problem.bad_bearing
  Course { bearing: direction, distance: read_distance(source[side + 1..].trim()) }
}

fn read_distance(source: Str) -> Distance {
  length = Length.read(source) else fail Problem.bad_distance
  Distance.of(length) else fail Problem.bad_distance
}

fn read_curve(line: Str) -> Curve {
  parts = line.split(',').map(part => split_name(part.trim()))
  (way, radius_text, arc_text, chord_text): (Str, Str, Str?, Str?) = match parts {
    [("curve", way), ("radius", radius), ("arc", arc)] => (way, radius, some(arc), none)
    [("curve", way), ("radius", radius), ("chord", chord)] => (way, radius, none, some(chord))
    [("curve", way), ("radius", radius), ("arc", arc), ("chord", chord)] =>
      (way, radius, some(arc), some(chord))
    else => fail Problem.bad_curve
  }

  turn = Turn.from_name(way) else fail Problem.bad_curve
  radius = read_distance(radius_text)
  arc = arc_text.map(source => read_distance(source))
  chord = chord_text.map(source => read_course(source))
  if chord is some(course) and not curve.fits_diameter(course.distance, radius) {
    fail Problem.long_chord
  }

  if arc is some(length) and curve.is_over_half_turns(length, radius, 2) { fail Problem.long_arc }
  Curve { turn, radius, arc, chord }
}

// Returns the first word of one part of a curve, and the rest.
fn split_name(part: Str) -> (Str, Str) {
  end = part.bytes.find_where(byte => byte.is_space()) else part.size
  (part[..end], part[end..].trim())
}

fn read_basis(value: Str) -> Basis {
  (direction, name) = value.cut(',')
  north = bearing.read(direction.trim()) else fail Problem.bad_bearing
  if name is some(words) and not words.is_blank() { return Basis { north, name: words.trim() } }
  Basis { north }
}

// Returns the way to a call's end, unless it's a curve with no chord.
pub fn Call.course(self) -> Course? {
  match self {
    :line(course) => course
    :curve(given) => given.chord
  }
}

// A curve counts as its arc is shown.
pub fn Call.length(self) -> Length {
  match self {
    :line(course) => course.distance
    :curve(given) => given.arc_length() else panic("a deed that's too long is refused")
  }
}

pub fn Deed.courses(self) -> List<Course> { @calls.filter_map(call => call.course()) }

pub fn Deed.heading(self) -> Text { @title else "Plat sketch" }

pub fn Deed.perimeter(self) -> Length { @calls.sum(call => call.length()) }

pub fn to_float(length: Length) -> F64 { F64(length.units) / steps_per_unit }

// A length is shown with every digit that the deed gave, and at least two decimal places.
pub fn places(length: Length) -> Int {
  var shown = 6, rest = length.units
  while shown > 2 and rest % 10 == 0 { (shown, rest) = (shown - 1, rest / 10) }
  shown
}

pub fn Unit.length_text(self, length: Length) -> Text { @length_text_like(length, length) }

// Shows a length that was worked out from `source`, with as many places as that has.
pub fn Unit.length_text_like(self, length: Length, source: Length) -> Text {
  "{digits_like(length, source).with_commas()} {@symbol}"
}

// The same digits, with no commas and no unit.
pub fn digits_like(length: Length, source: Length) -> Text {
  digits = length.text()
  digits[..digits.size - 6 + places(source)]
}
