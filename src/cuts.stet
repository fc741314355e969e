// Finds where two segments cut each other. A segment's track is the whole line or circle that it
// lies on, and two segments cut where each passes clear through the other's track.
import math { pi }
import ./segment { Segment }
import ./traverse { Point }

// The place of a cut along each of two segments.
pub data Cut { first: F64, second: F64 }

// `curvature` is 0 for a line, and above zero for a circle that turns left.
type Track { origin: Point, way: Point, curvature: F64 }

// A stretch of a segment that goes steadily from one side of a track to the other. Each end has its
// place and its offset.
type Passage { start: (F64, F64), end: (F64, F64) }

// Segments that only touch or retrace, to within `tolerance`, have no cuts.
pub fn between(first: Segment, second: Segment, tolerance: F64) -> List<Cut> {
  var found = List<Cut>()
  second_track = track_of(second) else return found
  for passage in passages(first, second_track, tolerance) {
    first_track = track_of(first) else break

    // Tracks meet at most once each way, and as one passes leftward, the other passes rightward.
    for other in passages(second, first_track, tolerance) {
      if other.is_leftward() == passage.is_leftward() { continue }
      found.push(Cut {
        first: passage.place(first, second_track),
        second: other.place(second, first_track),
      })
    }
  }

  found
}

// Returns none for a line that has no length.
fn track_of(side: Segment) -> Track? {
  bend = side.bend else return Track {
    origin: side.from,
    way: try (side.to - side.from).normalize(),
    curvature: 0.0,
  }

  Track { origin: side.from, way: bend.leaving, curvature: bend.curvature() }
}

// This is above zero on the track's left, and near the track it's the distance from it.
fn Track.offset(self, point: Point) -> F64 {
  step = point - @origin
  @way.cross(step) - @curvature * step.length_squared() / 2.0
}

fn passages(side: Segment, track: Track, tolerance: F64) -> List<Passage> {
  extremes = extremes_of(side, track)
  var found = List<Passage>(), start = (0.0, track.offset(side.from))
  for i in 0..=extremes.size {
    place = if i < extremes.size { extremes[i] } else { 1.0 }
    end = (place, track.offset(side.at(place)))
    if min(start.1, end.1) < -tolerance and max(start.1, end.1) > tolerance {
      found.push(Passage { start, end })
    }

    start = end
  }

  found
}

// Returns the places between a segment's ends where its offset turns from growing to shrinking, or
// back.
fn extremes_of(side: Segment, track: Track) -> List<F64> {
  if side.bend is none and track.curvature == 0.0 { return [] }
  gradient = track.way.perpendicular() - (side.from - track.origin) * track.curvature
  if side.bend is some(bend) {
    leftward = bend.leaving.cross(gradient) - track.curvature / bend.curvature()
    return bend.places_turned((-gradient.dot(bend.leaving) / leftward).atan(), pi)
  }

  step = side.to - side.from
  nearest = gradient.dot(step) / (track.curvature * step.length_squared())
  if 0.0 < nearest < 1.0 { [nearest] } else { [] }
}

fn Passage.is_leftward(self) -> Bool { @end.1 > 0.0 }

fn Passage.place(self, side: Segment, track: Track) -> F64 {
  if side.bend is none and track.curvature == 0.0 { return @start.1 / (@start.1 - @end.1) }

  // Each halving finds one more of a float's bits.
  var before = @start.0, after = @end.0
  for _ in 0..53 {
    middle = (before + after) / 2.0
    if (track.offset(side.at(middle)) > 0.0) == @is_leftward() {
      after = middle
    } else {
      before = middle
    }
  }

  after
}
