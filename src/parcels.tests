// Made-up parcels for tests to draw on.
import math { pi, tau }
import random
import vectors { Vec2, vec2 }
import ./bearing { Bearing }
import ./curve { Curve, Turn }
import ./deed { Call, Course, Distance, Length }

// Two crowded deeds, which each follow a creek.
pub const farm: Str = embed "../examples/farm.deed"
pub const branch: Str = embed "../examples/branch.deed"

// README.md's two examples.
pub const mill_tract: Str = embed "../examples/mill-tract.deed"
pub const elm_court: Str = embed "../examples/elm-court.deed"

// A lot of 100 ft by 100 ft. It has no final line break, so a test can lengthen its last call.
pub const square = "N 0 0 0 E 100\nN 90 0 0 E 100\nS 0 0 0 E 100\nN 90 0 0 W 100"

// This lot begins on its front line, 20 ft from the southeast corner.
pub const front_lot = "N 90 0 0 W 380\nN 0 0 0 E 100\nN 90 0 0 E 400\nS 0 0 0 E 100\nN 90 0 0 W 20"

pub type SideLength = Distance where it <= 1_000_000

// Calls that go anywhere at all. They may cross, retrace, or differ in size a trillion times.
pub type Steps = List<(Bearing, SideLength)> where it.size > 0

pub fn line(way: Bearing, distance: Distance) -> Call { :line(Course { bearing: way, distance }) }

pub fn course_of(call: Call) -> Course { call.course() else panic("it has no chord") }

pub fn calls_of(steps: [(Bearing, SideLength)]) -> List<Call> {
  steps.map(((way, distance)) => line(way, distance))
}

// A parcel of 4 to 16 corners at uneven distances from a point inside it, so it's usually concave
// and never crosses itself. It's from about ten feet to twenty miles across.
pub fn irregular(seed: Int) -> List<Call> {
  var rng = random.new(seed)
  (count, radius) = (4 + rng.below(13), (10.0).pow(1.0 + 3.7 * rng.float()))
  start = rng.float() * tau
  corners = List.filled_by(count, i => {
    angle = start + (F64(i) + 0.8 * rng.float()) * tau / F64(count)
    vec2(angle.sin(), angle.cos()) * radius * (0.2 + 0.8 * rng.float())
  })

  surveyed(if rng.chance(0.5) { corners } else { corners.reversed() })
}

// A tract with three straight sides, whose fourth follows a creek in `bends` short calls. The creek
// wanders up to 80 degrees either way, so it never crosses itself.
pub fn creek(seed: Int, bends: Int) -> List<Call> {
  var rng = random.new(seed)
  var corners: List<Vec2<F64>> = [vec2(0.0, 0.0)]
  for i in 0..bends {
    angle = (160.0 * rng.float() - 80.0).to_radians()
    corners.push(corners[i] + vec2(angle.cos(), angle.sin()) * (8.0 + 52.0 * rng.float()))
  }

  mouth = corners[bends]
  south = (corners.map(corner => corner.y).min() else 0.0) - mouth.x * (0.3 + rng.float())
  corners.extend([vec2(mouth.x, south), vec2(0.0, south)])
  surveyed(if rng.chance(0.5) { corners } else { corners.reversed() })
}

// An irregular parcel with about half of its sides bent either way, by up to `max_angle` radians.
// A gentle bend seldom crosses anything.
pub fn bent(seed: Int, max_angle: F64) -> List<Call> {
  var rng = random.new(seed)
  irregular(seed).map(call => {
    if rng.chance(0.5) { return call }
    (chord, angle) = (course_of(call), max_angle * (0.02 + 0.98 * rng.float()))
    radius = F64(chord.distance) / 2.0 / (angle / 2.0).sin() + 0.01
    arc: Distance? = if angle > pi or rng.chance(0.5) { hundredths(radius * angle) } else { none }
    :curve(Curve { turn: Turn.all[rng.below(2)], radius: hundredths(radius), arc, chord })
  })
}

// Lines and curves of every kind that go anywhere, and whose radii differ a billion times.
pub fn winding(seed: Int) -> List<Call> {
  var rng = random.new(seed)
  List.filled_by(1 + rng.below(9), i => {
    course = Course {
      bearing: rng.below(1_296_000),
      distance: hundredths(1.0 + 99.0 * rng.float()),
    }

    if rng.chance(0.3) { return :line(course) }
    flatness = if rng.chance(0.8) { 0.501 + rng.float() } else { (10.0).pow(9.0 * rng.float()) }
    (turn, radius) = (Turn.all[rng.below(2)], hundredths(F64(course.distance) * flatness + 0.01))
    arc = hundredths(0.01 + min(F64(radius) * 6.2, 900.0) * rng.float())
    match rng.below(4) {
      0 => :curve(Curve { turn, radius, arc, chord: course })
      1 | 2 if i > 0 => :curve(Curve { turn, radius, arc })
      else => :curve(Curve { turn, radius, chord: course })
    }
  })
}

fn hundredths(length: F64) -> Length { Length.units(whole(length * 100.0) * 10_000) }

// Describes corners as a surveyor would, to the second and the hundredth. So the calls nearly
// close.
fn surveyed(corners: [Vec2<F64>]) -> List<Call> {
  List.filled_by(corners.size, i => {
    step = corners[(i + 1) % corners.size] - corners[i]
    seconds = whole(step.x.atan2(step.y).to_degrees() * 3600.0)
    line(seconds.floor_mod(1_296_000), hundredths(step.length()))
  })
}

fn whole(value: F64) -> Int { value.round().to_int() else panic("a parcel is finite") }

// Returns where two runs of straight pieces cross, by trying every pair. Each crossing comes with
// the index of the point that follows it in each run.
pub fn crossings(these: [Vec2<F64>], those: [Vec2<F64>]) -> List<(Vec2<F64>, Int, Int)> {
  var found = List<(Vec2<F64>, Int, Int)>()
  for i in 1..these.size {
    for j in 1..those.size {
      (a, b, c, d) = (these[i - 1], these[i], those[j - 1], those[j])
      (from, to) = ((b - a).cross(c - a), (b - a).cross(d - a))
      if from * to < 0.0 and (d - c).cross(a - c) * (d - c).cross(b - c) < 0.0 {
        found.push((c.mix(d, from / (from - to)), i, j))
      }
    }
  }

  found
}

pub fn area_inside(points: [Vec2<F64>]) -> F64 {
  List.filled_by(points.size, i => points[i].cross(points[(i + 1) % points.size])).sum().abs() / 2.0
}

test "most irregular parcels are concave" {
  concave = List.filled_by(100, seed => irregular(seed)).count(calls => {
    turns = List.filled_by(calls.size - 1, i => {
      (course_of(calls[i + 1]).bearing - course_of(calls[i]).bearing).floor_mod(1_296_000) < 648_000
    })

    turns.has(true) and turns.has(false)
  })

  expect concave > 80
}
