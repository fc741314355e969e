// Checks that an area counts each piece of land once. An area counts land as often as the boundary
// goes around it, and subtracts land that it goes around backward. A boundary can do either without
// one line cutting another, by passing through a corner or along a line that it has already run.
import ./traverse { Point }

// A line that isn't due north or south. `sign` is 1 if it was walked eastward, and otherwise -1.
type Edge { west: Point, east: Point, sign: Int }

// Returns the difference between the land inside the corners and their area, with the last corner
// joined to the first. No two of their lines may cut each other.
pub fn miscounted_area(corners: [Point]) -> F64 {
  var waiting = edges_of(corners).sorted_by(edge => -edge.west.x)
  var spanning = List<Edge>(), inside = 0.0, counted = 0.0

  // Between one corner's meridian and the next, the lines cut the land into trapezoids.
  meridians = corners.map(corner => corner.x).sorted_by(x => x)
  for i in 1..meridians.size {
    (west, east) = (meridians[i - 1], meridians[i])
    if west == east { continue }
    while waiting.last() is some(edge) and edge.west.x <= west {
      spanning.push(edge)
      _ = waiting.pop()
    }

    middle = (west + east) / 2.0
    spanning.retain(edge => edge.east.x > west)
    spanning.sort_by(edge => edge.north_at(middle))

    var turns = 0
    for j in 1..spanning.size {
      turns += spanning[j - 1].sign
      trapezoid = (spanning[j].north_at(middle) - spanning[j - 1].north_at(middle)) * (east - west)
      if turns != 0 { inside += trapezoid }
      counted += F64(turns) * trapezoid
    }
  }

  (inside - counted.abs()).abs()
}

fn edges_of(corners: [Point]) -> List<Edge> {
  var edges = List<Edge>()
  for i, from in corners {
    to = corners[(i + 1) % corners.size]
    if from.x < to.x { edges.push(Edge { west: from, east: to, sign: 1 }) }
    if from.x > to.x { edges.push(Edge { west: to, east: from, sign: -1 }) }
  }

  edges
}

fn Edge.north_at(self, x: F64) -> F64 { @west.mix(@east, (x - @west.x) / (@east.x - @west.x)).y }
