// Finds where a boundary crosses itself. That's the usual sign of a call in the wrong quadrant, and
// it spoils the area, since loops that run opposite ways cancel.
import extra/space/bvh
import ./cuts
import ./enclosure
import ./segment { Segment }
import ./traverse { Traverse }

// These count calls from 1. `later` is none for the line across the gap.
pub data Crossing { earlier: Int, later: Int? }

// A last call that overshoots a little may cut across the first. That's only the misclosure over
// again, so it's let pass if the loop that it makes is under this share of the area.
const overshoot_share = 0.001

// Where a curve doubles back along the call next to it, the deed's rounding often makes the two
// cross. That's a touch if their sliver is under both this share of the area and this many square
// units, which is too few to print.
const sliver_share = 1e-6
const max_sliver = 0.001

// This share of the perimeter is well above the rounding error in a corner.
const rounding_share = 1e-12

// A curve that runs right through an end of the gap only touches it, so no cut is found, though it
// makes the same loop as one that cuts it. A gap that's longer by this share at each end is cut in
// both cases. The share only has to be small, and well above the rounding.
const gap_stretch = 0.001

// `ring` has the calls and then the gap, and `last_call` and `gap` are indexes into it. `sliver`
// and `overshoot` are the areas of the largest loops that are let pass.
type Figure {
  ring: List<Segment>,
  last_call: Int,
  gap: Int,
  perimeter: F64,
  tolerance: F64,
  sliver: F64,
  overshoot: F64,
}

// A place on the ring: one of its sides, and a fraction of that side's length.
type Place { side: Int, along: F64 }

fn Place.new(side: Int, along: F64) -> Place { Place { side, along } }

fn Figure.of(walked: Traverse) -> Figure {
  ring = traverse.ring_of(walked.corners, walked.legs)
  calls = walked.legs.size
  perimeter = ring[..calls].map(side => side.length()).sum()
  has_curve = walked.legs.any(leg => leg.bend is not none)
  sliver = if has_curve { min(walked.area * sliver_share, max_sliver) } else { 0.0 }
  Figure {
    ring,
    last_call: calls - 1,
    gap: calls,
    perimeter,
    tolerance: perimeter * rounding_share,
    sliver,
    // If the calls close, the beginning is a corner like any other, and may only have a sliver.
    overshoot: if walked.misclosure is :zero { sliver } else { walked.area * overshoot_share },
  }
}

// Returns the earliest line or arc that another crosses. Those that only touch or retrace don't
// count.
pub fn first(walked: Traverse) -> Crossing? {
  figure = Figure.of(walked)
  last_side = if walked.misclosure is :measured(_) { figure.gap } else { figure.last_call }
  sides = figure.ring[..last_side + 1]
  tree = bvh.new(sides.map(side => side.bounds()))
  var nearby = List<Int>()
  for i, side in sides {
    tree.query_box(side.bounds(), edit nearby)
    nearby.retain(j => {
      j > i and cuts.between(side, sides[j], figure.tolerance).any(cut => {
        // A cut parts the ring into two loops, and either may be the small one.
        (earlier, later) = (Place(i, cut.first), Place(j, cut.second))
        not figure.is_small_loop(earlier, later) and not figure.is_small_loop(later, earlier)
      })
    })

    if nearby.min() is some(j) {
      return Crossing { earlier: i + 1, later: if j == figure.gap { none } else { j + 1 } }
    }
  }

  none
}

// Whether the loop that the ring makes, on its way from one place until it's back at the same point
// in another, is small enough to let pass.
fn Figure.is_small_loop(self, from: Place, to: Place) -> Bool {
  limit = @loop_limit(from.side, to.side) else return false
  var around: List<Segment> = [@ring[from.side].part(from.along, 1.0)]
  if from.side == @last_call and to.side == 0 { around.push(@ring[@gap]) }
  around.push(@ring[to.side].part(0.0, to.along))
  segment.signed_area(around).abs() < limit
}

// Returns the area that a loop from one side to another has to be under, or none if no such loop is
// let pass.
fn Figure.loop_limit(self, from: Int, to: Int) -> F64? {
  if from == @last_call and to == 0 { return @overshoot }
  if from == @last_call and to == @gap { return @limit_beside_gap(@last_call) }
  if from == @gap and to == 0 { return @limit_beside_gap(0) }
  if to == from + 1 { @sliver } else { none }
}

// A loop between the gap and a first or last curve is only an overshoot if it would still be small
// along the gap's whole length.
fn Figure.limit_beside_gap(self, call: Int) -> F64 {
  // A gentle arc stands length² × curvature / 8 off its chord, and the area between them is two
  // thirds of that times the length. That's where the 12 comes from.
  curvature = (@ring[call].bend?.curvature() else 0.0).abs()
  whole_loop = @ring[@gap].length().powi(3) * curvature / 12.0
  if whole_loop < @overshoot { @overshoot } else { @sliver }
}

// Whether a boundary in which `first` found no crossing goes around some land twice, or backward.
pub fn miscounts_land(walked: Traverse) -> Bool {
  figure = Figure.of(walked)

  // A sliver that's counted backward is off by twice its area.
  enclosure.miscounted_area(figure.without_overshoot())
    > figure.tolerance * figure.perimeter + 2.0 * figure.sliver
}

// Returns the ring with its first and last calls cut back, to leave out the loops of an overshoot.
fn Figure.without_overshoot(self) -> List<Segment> {
  stretched_gap = @ring[@gap].part(-gap_stretch, 1.0 + gap_stretch)
  var start = 0.0, end = 1.0
  for cut in cuts.between(@ring[0], @ring[@last_call], @tolerance) {
    if @is_small_loop(Place(@last_call, cut.second), Place(0, cut.first)) {
      (start, end) = (max(start, cut.first), min(end, cut.second))
    }
  }

  // The gap is straight, so a loop has the same area wherever its cut is along the gap, and the
  // stretch doesn't change it.
  for cut in cuts.between(@ring[0], stretched_gap, @tolerance) {
    if @is_small_loop(Place(@gap, cut.second), Place(0, cut.first)) {
      start = max(start, cut.first)
    }
  }

  for cut in cuts.between(@ring[@last_call], stretched_gap, @tolerance) {
    if @is_small_loop(Place(@last_call, cut.first), Place(@gap, cut.second)) {
      end = min(end, cut.first)
    }
  }

  var ring = copy @ring
  ring[0] = ring[0].part(start, 1.0)
  ring[@last_call] = ring[@last_call].part(0.0, end)
  ring[@gap] = Segment { from: ring[@last_call].to, to: ring[0].from }
  ring
}
