// Where a parcel lies on the sheet. The sheet's x runs right and its y runs down, in pixels, and
// true north is up.
import vectors { Vec2, Vec3, vec2 }
import extra/space
import ./bearing { Bearing }
import ./segment { Bend, Segment }
import ./traverse { Leg, Traverse }

pub type Spot = Vec2<F64>

// The sheet has a square map, with a panel to its right.
pub const map_side = 850.0
pub const map_center: Spot = vec2(map_side, map_side) / 2.0
pub const panel_width = 290.0
pub const width = map_side + panel_width

// The circles on the map: each corner's dot, the first one's, and the ring at a gap.
pub const corner_radius = 2.6
pub const beginning_radius = 4.5
pub const ring_radius = 10.0

// The parcel leaves this much of the map free on each side, for labels.
const parcel_margin = 110.0

// An arc is drawn in pieces that stray no farther from it than a spot does when it's written out.
pub const arc_error = 0.01

// `north` is the way that the deed's north points, clockwise from the top of the sheet.
// The parcel keeps to its margin, give or take rounding, and the claims on labels rely on that.
pub data View { north: Bearing, pixels_per_unit: F64, corners: List<Spot>, legs: List<Leg> }
  where corners.size == legs.size + 1
    and corners.all(corner => is_inside(corner, parcel_margin - 1.0))
    and every i in 0..legs.size {
      is_inside(traverse.side_of(corners, legs, i).at(0.5), parcel_margin - 1.0)
    }

// Whether a spot is on the map, and at least this far from its edges.
pub fn is_inside(spot: Spot, margin: F64) -> Bool {
  margin <= spot.x <= map_side - margin and margin <= spot.y <= map_side - margin
}

// A step of one pixel.
pub type Step = Spot where it.x.abs() <= 1.0 and it.y.abs() <= 1.0

// Turns the parcel to the basis, and then scales and centers it to fill the map.
pub fn View.fit(walked: Traverse, north: Bearing) -> View {
  claim result.corners.size == walked.corners.size and result.north == north
  claim result.legs.size == walked.legs.size and every i, leg in walked.legs {
    result.legs[i].bearing == leg.bearing and (result.legs[i].bend is none) == (leg.bend is none)
  }

  cos_sin = space.direction_from_degrees(bearing.to_degrees(north))
  to_sheet = space.Mat3.affine_2d(vec2(1.0, -1.0), cos_sin, vec2(0.0, 0.0))
  corners = walked.corners.map(corner => to_sheet.apply(Vec3.of(corner, 1.0)).xy())
  legs = walked.legs.map(leg => Leg { ..leg, bend: leg.bend.map(bend => mirrored(bend, to_sheet)) })

  var bounds = space.Bounds<F64>.empty()
  for side in traverse.ring_of(corners, legs) { bounds = bounds.union(side.bounds()) }
  pixels_per_unit = (map_side - 2.0 * parcel_margin) / bounds.size().xy().max_abs_component()
  View {
    north,
    pixels_per_unit,
    corners: corners.map(corner => map_center + (corner - bounds.center().xy()) * pixels_per_unit),
    legs: legs.map(leg => Leg {
      ..leg,
      bend: leg.bend.map(bend => Bend { ..bend, radius: bend.radius * pixels_per_unit }),
    }),
  }
}

// The sheet's y runs the other way, which reverses a sweep.
fn mirrored(bend: Bend, to_sheet: space.Mat3<F64>) -> Bend {
  Bend { ..bend, leaving: to_sheet.apply(Vec3.of(bend.leaving, 0.0)).xy(), sweep: -bend.sweep }
}

// Returns a step of one pixel along one of the deed's bearings.
pub fn View.heading(self, direction: Bearing) -> Step {
  step = traverse.heading(bearing.turned(direction, @north))
  vec2(step.x, -step.y)
}

pub fn View.beginning(self) -> Spot { @corners[0] }
pub fn View.end(self) -> Spot { @corners[@corners.size - 1] }
pub fn View.side(self, call: Int) -> Segment { traverse.side_of(@corners, @legs, call) }
pub fn View.middle(self, call: Int) -> Spot { @side(call).at(0.5) }

// Returns every corner in order, with enough spots between them to draw each arc smooth.
pub fn View.outline(self) -> List<Spot> {
  claim identical(
    result[..],
    range_list(0, @legs.size).flat_map(i => [@corners[i]] + @side(i).between_ends(arc_error))
      + [@end()],
  )

  var spots = List<Spot>()
  for i in 0..@legs.size {
    spots.push(@corners[i])
    spots.append(@side(i).between_ends(arc_error))
  }

  spots.push(@end())
  spots
}
