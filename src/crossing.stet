// Finds where a boundary crosses itself. That's the usual sign of a call in the wrong quadrant, and
// it spoils the area, since loops that run opposite ways cancel.
import extra/space/bvh
import ./enclosure
import ./segment { Segment }
import ./traverse { Point, Traverse }

// These count calls from 1. `later` is none for the line across the gap.
pub data Crossing { earlier: Int, later: Int? }

// A last call that overshoots a little may cut across the first. That's only the misclosure over
// again, so it's let pass if the loop that it makes is under this share of the area.
const overshoot_share = 0.001

// This share of the perimeter is well above the rounding error in a corner.
const rounding_share = 1e-12

// Returns the earliest line that another crosses. Lines that only touch or retrace don't count.
pub fn first(walked: Traverse) -> Crossing? {
  corners = walked.corners
  calls = corners.size - 1
  var segments = List.filled_by(calls, i => Segment { from: corners[i], to: corners[i + 1] })
  if walked.misclosure is :measured(_) {
    segments.push(Segment { from: corners[calls], to: corners[0] })
  }

  tolerance = length_of(corners) * rounding_share
  tree = bvh.new(segments.map(side => side.bounds()))
  var nearby = List<Int>()
  for i, side in segments {
    tree.query_box(side.bounds(), edit nearby)
    nearby.retain(j => {
      j > i
        and meeting(side, segments[j], tolerance) is some(point)
        and not (i == 0 and j == calls - 1 and is_overshoot(walked, point))
    })

    if nearby.min() is some(j) {
      return Crossing { earlier: i + 1, later: if j < calls { j + 1 } else { none } }
    }
  }

  none
}

// Whether a boundary in which `first` found no crossing goes around some land twice, or backward.
pub fn miscounts_land(walked: Traverse) -> Bool {
  perimeter = length_of(walked.corners)
  tolerance = perimeter * rounding_share
  enclosure.miscounted_area(without_overshoot(walked, tolerance)) > tolerance * perimeter
}

fn without_overshoot(walked: Traverse, tolerance: F64) -> List<Point> {
  corners = walked.corners
  calls = corners.size - 1
  leaving = Segment { from: corners[0], to: corners[1] }
  arriving = Segment { from: corners[calls - 1], to: corners[calls] }
  point = meeting(leaving, arriving, tolerance) else return corners
  corners[1..calls] + [point]
}

fn length_of(corners: [Point]) -> F64 {
  List.filled_by(corners.size - 1, i => (corners[i + 1] - corners[i]).length()).sum()
}

fn is_overshoot(walked: Traverse, point: Point) -> Bool {
  corners = walked.corners
  loop_area = (corners[corners.size - 1] - point).cross(corners[0] - point).abs() / 2.0
  loop_area < walked.area * overshoot_share
}

fn meeting(side: Segment, other: Segment, tolerance: F64) -> Point? {
  _ = try cut_of(other, side, tolerance)
  other.from.mix(other.to, try cut_of(side, other, tolerance))
}

// Returns the fraction of `other` at which `side`'s line, extended, passes between its ends.
fn cut_of(side: Segment, other: Segment, tolerance: F64) -> F64? {
  way = try (side.to - side.from).normalize()
  (start, end) = (way.cross(other.from - side.from), way.cross(other.to - side.from))
  if min(start, end) < -tolerance and max(start, end) > tolerance {
    start / (start - end)
  } else {
    none
  }
}
