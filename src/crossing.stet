// Finds where a boundary crosses itself. That's the usual sign of a call in the wrong quadrant, and
// it spoils the area, since loops that run opposite ways cancel.
import extra/space/bvh
import ./cuts { Cut }
import ./enclosure
import ./segment { Segment }
import ./traverse { Traverse }

// These count calls from 1. `later` is none for the line across the gap.
pub data Crossing { earlier: Int, later: Int? }

// A last call that overshoots a little may cut across the first. That's only the misclosure over
// again, so it's let pass if the loop that it makes is under this share of the area.
const overshoot_share = 0.001

// Where a curve doubles back along the call next to it, the deed's rounding often makes the two
// cross. That's a touch if their sliver is under both this share of the area and this many square
// units, which is too few to print.
const sliver_share = 1e-6
const max_sliver = 0.001

// This share of the perimeter is well above the rounding error in a corner.
const rounding_share = 1e-12

// `ring` has the calls and then the gap. `sliver` and `overshoot` are the areas of the largest
// loops that are let pass.
type Figure { ring: List<Segment>, perimeter: F64, tolerance: F64, sliver: F64, overshoot: F64 }

fn Figure.of(walked: Traverse) -> Figure {
  ring = traverse.ring_of(walked.corners, walked.legs)
  perimeter = ring[..walked.legs.size].map(side => side.length()).sum()
  has_curve = walked.legs.any(leg => leg.bend is not none)
  sliver = if has_curve { min(walked.area * sliver_share, max_sliver) } else { 0.0 }

  // Calls that close have no overshoot.
  overshoot = if walked.misclosure is :zero { sliver } else { walked.area * overshoot_share }
  Figure { ring, perimeter, tolerance: perimeter * rounding_share, sliver, overshoot }
}

// Returns the earliest line or arc that another crosses. Those that only touch or retrace don't
// count.
pub fn first(walked: Traverse) -> Crossing? {
  figure = Figure.of(walked)
  calls = walked.legs.size
  sides = figure.ring[..if walked.misclosure is :measured(_) { calls + 1 } else { calls }]
  tree = bvh.new(sides.map(side => side.bounds()))
  var nearby = List<Int>()
  for i, side in sides {
    tree.query_box(side.bounds(), edit nearby)
    nearby.retain(j => {
      j > i and cuts.between(side, sides[j], figure.tolerance).any(cut => {
        not figure.is_small_loop(i, j, cut) and not figure.is_overshoot(i, j, cut)
      })
    })

    if nearby.min() is some(j) {
      return Crossing { earlier: i + 1, later: if j < calls { j + 1 } else { none } }
    }
  }

  none
}

// Whether a side cuts the one before it only in a small loop around their corner.
fn Figure.is_small_loop(self, earlier: Int, later: Int, cut: Cut) -> Bool {
  if later != earlier + 1 { return false }
  around = [@ring[earlier].part(cut.first, 1.0), @ring[later].part(0.0, cut.second)]
  limit = if later == @ring.size - 1 { @loop_with_gap(earlier) } else { @sliver }
  segment.signed_area(around).abs() < limit
}

// Whether the last call or the gap cuts the first call only in a small loop around the beginning.
fn Figure.is_overshoot(self, earlier: Int, later: Int, cut: Cut) -> Bool {
  if earlier != 0 or later < @ring.size - 2 { return false }
  var around: List<Segment> = [@ring[later].part(cut.second, 1.0)]
  around.extend(@ring[later + 1..])
  around.push(@ring[0].part(0.0, cut.first))
  limit = if later == @ring.size - 1 { @loop_with_gap(0) } else { @overshoot }
  segment.signed_area(around).abs() < limit
}

// Returns the area of the largest loop that's let pass between the gap and the first or last call.
// It's only an overshoot if the curve would make a small loop along the gap's whole length.
fn Figure.loop_with_gap(self, call: Int) -> F64 {
  curvature = (@ring[call].bend?.curvature() else 0.0).abs()
  whole_loop = @ring[@ring.size - 1].length().powi(3) * curvature / 12.0
  if whole_loop < @overshoot { @overshoot } else { @sliver }
}

// Whether a boundary in which `first` found no crossing goes around some land twice, or backward.
pub fn miscounts_land(walked: Traverse) -> Bool {
  figure = Figure.of(walked)

  // A sliver that's counted backward is off by twice its area.
  enclosure.miscounted_area(figure.without_overshoot())
    > figure.tolerance * figure.perimeter + 2.0 * figure.sliver
}

// Returns the ring with its first and last calls cut back, to leave out the loops of an overshoot.
fn Figure.without_overshoot(self) -> List<Segment> {
  (last, gap) = (@ring.size - 2, @ring.size - 1)
  var start = 0.0, end = 1.0
  for cut in cuts.between(@ring[0], @ring[last], @tolerance) {
    if @is_overshoot(0, last, cut) { (start, end) = (max(start, cut.first), min(end, cut.second)) }
  }

  // A curve makes the same loop whether it cuts the gap or runs right through the gap's far end.
  across = @ring[gap].part(-0.001, 1.001)
  for cut in cuts.between(@ring[0], across, @tolerance) {
    if @ring[0].part(0.0, cut.first).bulge().abs() < @loop_with_gap(0) {
      start = max(start, cut.first)
    }
  }

  for cut in cuts.between(@ring[last], across, @tolerance) {
    if @ring[last].part(cut.first, 1.0).bulge().abs() < @loop_with_gap(last) {
      end = min(end, cut.first)
    }
  }

  var ring = copy @ring
  ring[0] = ring[0].part(start, 1.0)
  ring[last] = ring[last].part(0.0, end)
  ring[gap] = Segment { from: ring[last].to, to: ring[0].from }
  ring
}
