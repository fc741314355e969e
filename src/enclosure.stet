// Checks that an area counts each piece of land once. An area counts land as often as the boundary
// goes around it, and subtracts land that it goes around backward. A boundary can do either without
// one side cutting another, by passing through a corner or along a line that it has already run.
import vectors { vec2 }
import ./curve
import ./segment { Bend, Segment }

// A piece of the boundary that runs steadily east, and if it's an arc, steadily north or south too.
// `sign` is 1 if it was walked eastward, and otherwise -1.
type Edge { piece: Segment, sign: Int }

// An edge that crosses a strip of land, and how far north it is there on average.
type Span { edge: Int, north: F64 }

// Returns the difference between the land inside a ring and its area. No two of its sides may cut
// each other.
pub fn miscounted_area(ring: [Segment]) -> F64 {
  pieces = ring.flat_map(side => side.steady_parts())
  edges = pieces.filter_map(piece => edge_of(piece)).sorted_by(edge => edge.piece.from.x)
  var spanning = List<Span>(), next = 0, inside = 0.0, counted = 0.0

  // Between one corner's meridian and the next, the edges cut a strip of land into plots.
  meridians = pieces.map(piece => piece.from.x).sorted_by(x => x)
  for i in 1..meridians.size {
    (west, east) = (meridians[i - 1], meridians[i])
    if west == east { continue }
    while next < edges.size and edges[next].piece.from.x <= west {
      spanning.push(Span { edge: next, north: 0.0 })
      next += 1
    }

    // Two edges may touch at any one meridian, but their averages are still in order.
    spanning.retain(span => edges[span.edge].piece.to.x > west)
    for edit span in spanning { span.north = mean_north(edges[span.edge].piece, west, east) }
    spanning.sort_by(span => span.north)

    var turns = 0
    for j in 1..spanning.size {
      turns += edges[spanning[j - 1].edge].sign
      plot = (spanning[j].north - spanning[j - 1].north) * (east - west)
      if turns != 0 { inside += plot }
      counted += F64(turns) * plot
    }
  }

  (inside - counted.abs()).abs()
}

fn edge_of(piece: Segment) -> Edge? {
  if piece.from.x == piece.to.x { return none }
  if piece.from.x < piece.to.x {
    Edge { piece, sign: 1 }
  } else {
    Edge { piece: piece.reversed(), sign: -1 }
  }
}

fn mean_north(piece: Segment, west: F64, east: F64) -> F64 {
  bend = piece.bend
    else return piece.from.mix(
      piece.to,
      ((west + east) / 2.0 - piece.from.x) / (piece.to.x - piece.from.x),
    ).y

  (start, end) = (north_at(piece, bend, west), north_at(piece, bend, east))

  // Rounding can put the ends of a tiny arc farther apart than its diameter.
  chord = min(vec2(east - west, end - start).length(), 2.0 * bend.radius)
  sweep = 2.0 * (chord / (2.0 * bend.radius)).asin().copysign(bend.sweep)
  (start + end) / 2.0 - bend.radius * bend.radius * curve.minus_sine(sweep) / 2.0 / (east - west)
}

// The sine of an arc's slope changes evenly with x, and a chord's slope is midway between those at
// its ends.
fn north_at(piece: Segment, bend: Bend, x: F64) -> F64 {
  if x == piece.from.x { return piece.from.y }
  if x == piece.to.x { return piece.to.y }
  (run, slope) = (x - piece.from.x, bend.leaving)
  change = bend.curvature() * run
  cosine = max(slope.x * slope.x - change * (2.0 * slope.y + change), 0.0).sqrt()
  north = piece.from.y + run * (2.0 * slope.y + change) / (slope.x.abs() + cosine)

  // Where the arc runs due north or south, rounding in x can throw this past either end.
  north.clamp(min(piece.from.y, piece.to.y), max(piece.from.y, piece.to.y))
}
