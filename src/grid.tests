// Boundaries that wander on a grid, so that they often touch, retrace and cross at their corners.
// The land inside one can be found by counting squares.
import random
import ./bearing { Bearing }
import ./curve { Curve, Turn }
import ./deed { Call, Length }
import ./parcels

// A leg runs a whole number of squares, and `quarter` counts quarter turns from the grid's north.
pub data Leg { quarter: Int, squares: Int }

const eastward = [0, 1, 0, -1]
const northward = [1, 0, -1, 0]

// Returns up to 16 legs that end where they began.
pub fn wander(seed: Int) -> List<Leg> {
  var rng = random.new(seed)
  legs = List.filled_by(2 + rng.below(13), _ => {
    Leg { quarter: rng.below(4), squares: 1 + rng.below(3) }
  })

  east = legs.sum(leg => eastward[leg.quarter] * leg.squares)
  north = legs.sum(leg => northward[leg.quarter] * leg.squares)
  home = [
    Leg { quarter: if east > 0 { 3 } else { 1 }, squares: east.abs() },
    Leg { quarter: if north > 0 { 2 } else { 0 }, squares: north.abs() },
  ]
  (legs + home).filter(leg => leg.squares > 0)
}

// Returns the same boundary with a corner at every point of the grid.
pub fn by_single_squares(legs: [Leg]) -> List<Leg> {
  legs.flat_map(leg => List.filled(leg.squares, Leg { ..leg, squares: 1 }))
}

// A square is 10 feet on a side.
pub fn calls_of(legs: [Leg], north: Bearing) -> List<Call> {
  legs.map(
    leg => parcels.line(
      bearing.turned(north, leg.quarter * 324_000),
      Length.units(leg.squares * 10_000_000),
    )
  )
}

// Returns the calls for legs of a single square, where each of the grid's edges is bowed the same
// way whenever it's walked. Every square gains on one side what it loses on the other, so its area
// stays the same.
pub fn bowed_calls_of(legs: [Leg], north: Bearing, radius: Length) -> List<Call> {
  straight = calls_of(legs, north)
  List.filled_by(legs.size, i => {
    turn: Turn = if legs[i].quarter < 2 { :left } else { :right }
    :curve(Curve { turn, radius, chord: parcels.course_of(straight[i]) })
  })
}

// Returns how many times the boundary goes around each square that it encloses, which is below zero
// if it goes clockwise.
pub fn turns_around_squares(legs: [Leg]) -> List<Int> {
  var turns = Map<(Int, Int), Int>(), east = 0, north = 0
  for leg in by_single_squares(legs) {
    step = northward[leg.quarter]
    for column in -50..east {
      turns.get_or_insert((column, min(north, north + step)), 0) += step
    }

    (east, north) = (east + eastward[leg.quarter], north + step)
  }

  turns.values().filter(count => count != 0)
}
