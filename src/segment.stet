// One side of a figure, which is a straight line or a circular arc. A place on it is a fraction of
// its length. An arc is measured from its start and never from its center, which may be too far
// away for floats to place.
import math { pi }
import vectors { Vec3 }
import extra/space
import ./curve
import ./traverse { Point }

// `leaving` has a length of 1. `sweep` is in radians, and is above zero for a turn from x toward y.
pub data Bend { leaving: Point, radius: F64, sweep: F64 }

pub data Segment { from: Point, to: Point, bend: Bend? = none }

pub fn Segment.length(self) -> F64 {
  bend = @bend else return (@to - @from).length()
  bend.radius * bend.sweep.abs()
}

pub fn Segment.at(self, fraction: F64) -> Point {
  if fraction == 1.0 { return @to }
  bend = @bend else return @from.mix(@to, fraction)
  @from + bend.chord_to(fraction)
}

pub fn Bend.curvature(self) -> F64 { @sweep.sign() / @radius }

pub fn Bend.chord_to(self, fraction: F64) -> Point {
  @way_at(fraction / 2.0) * (2.0 * @radius * (@sweep.abs() * fraction / 2.0).sin())
}

pub fn Bend.way_at(self, fraction: F64) -> Point {
  @leaving.rotate(space.direction(@sweep * fraction))
}

pub fn Segment.part(self, start: F64, end: F64) -> Segment {
  Segment {
    from: @at(start),
    to: @at(end),
    bend: @bend.map(bend => {
      Bend { ..bend, leaving: bend.way_at(start), sweep: bend.sweep * (end - start) }
    }),
  }
}

pub fn Segment.reversed(self) -> Segment {
  Segment {
    from: @to,
    to: @from,
    bend: @bend.map(bend => Bend { ..bend, leaving: -bend.way_at(1.0), sweep: -bend.sweep }),
  }
}

// Returns the area between an arc and its chord, with the sign of its sweep.
pub fn Segment.bulge(self) -> F64 {
  bend = @bend else return 0.0
  bend.radius * bend.radius * curve.minus_sine(bend.sweep) / 2.0
}

// Returns the area inside segments that join end to end in a ring. It's above zero if they turn
// from x toward y.
pub fn signed_area(ring: [Segment]) -> F64 {
  var doubled = 0.0
  for i in 2..ring.size {
    doubled += (ring[i - 1].from - ring[0].from).cross(ring[i].from - ring[0].from)
  }

  doubled / 2.0 + ring.sum(side => side.bulge())
}

// Returns the places between an arc's ends where it has turned by `angle`, give or take whole
// steps, in order.
pub fn Bend.places_turned(self, angle: F64, step: F64) -> List<F64> {
  var places = List<F64>(), turned = (angle * @sweep.sign()).floor_mod(step)
  while turned < @sweep.abs() {
    if turned > 0.0 { places.push(turned / @sweep.abs()) }
    turned += step
  }

  places
}

// Returns the places between the ends where the segment stops running one way along x or y.
fn Segment.turning_places(self) -> List<F64> {
  bend = @bend else return []
  bend.places_turned((-bend.leaving.y / bend.leaving.x).atan(), pi / 2.0)
}

// Splits the segment into parts that each run one way along both x and y.
pub fn Segment.steady_parts(self) -> List<Segment> {
  places = [0.0][..] + @turning_places() + [1.0]
  List.filled_by(places.size - 1, i => @part(places[i], places[i + 1]))
}

pub fn Segment.bounds(self) -> space.Bounds<F64> {
  var box = space.Bounds.from_points([Vec3.of(@from, 0.0), Vec3.of(@to, 0.0)])
  for place in @turning_places() { box = box.expand_to_point(Vec3.of(@at(place), 0.0)) }
  box
}

// Returns points to join with straight lines, which stray no more than `error` from the segment.
pub fn Segment.points(self, error: F64) -> List<Point> {
  [@from][..] + @between_ends(error) + [@to]
}

// Returns the same without the segment's ends.
pub fn Segment.between_ends(self, error: F64) -> List<Point> {
  claim if @bend is none { result.is_empty() }

  // A piece strays by at most an eighth of its length times its sweep.
  bend = @bend else return []
  count =
    (@length() * bend.sweep.abs() / (8.0 * error)).sqrt().to_int() else panic("an arc is finite")
  List.filled_by(count, i => @at(F64(i + 1) / F64(count + 1)))
}
