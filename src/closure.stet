// Decides whether calls return exactly to the point of beginning.
//
// Floats can't decide that. Rounding leaves a gap in a perfect rectangle, and any tolerance that
// hid it would hide some real gaps too. So this works in whole numbers.
//
// Let z be the complex number that turns by one second. Calls close if P(z) = 0, where P is the
// polynomial with a term `distance * x^bearing` for each call. P has whole coefficients, so it's
// then 0 at every primitive Nth root of unity, for N = 1,296,000. The primes in N are 2, 3 and 5,
// so the other Nth roots are just the roots of Q = (1 - x^(N/2)) (1 - x^(N/3)) (1 - x^(N/5)).
// Calls therefore close exactly when P * Q is 0 at every Nth root, which means that all of its
// coefficients are 0 once its exponents are taken modulo N.
//
// The lemmas at the end check that argument another way, with no complex numbers.
import ./bearing { Bearing, full_turn }
import ./deed { Course, Length }

pub fn is_exact(calls: [Course]) -> Bool {
  claim result == closes(calls)

  var terms = Map<Bearing, Length>()
  for at, call in calls {
    invariant every way: Bearing { coefficient(terms, way) == run(calls[..at], way) }

    terms.get_or_insert(call.bearing, 0) += call.distance
  }

  halves = minus_turned_copy(terms, full_turn / 2)

  // After each factor of Q, the Map holds the coefficients that `closes` is defined by.
  prove every way: Bearing { coefficient(halves, way) == after_halves(calls, way) }
  thirds = minus_turned_copy(halves, full_turn / 3)

  // Every line with its return has now dropped out, and so has every triangle.
  prove every way: Bearing { coefficient(thirds, way) == after_thirds(calls, way) }
  fifths = minus_turned_copy(thirds, full_turn / 5)

  // This is P * Q.
  prove every way: Bearing { coefficient(fifths, way) == after_fifths(calls, way) }
  fifths.all((_, amount) => amount == 0)
}

// Multiplies a polynomial by 1 - x^turn.
fn minus_turned_copy(terms: Map<Bearing, Length>, turn: Bearing) -> Map<Bearing, Length> {
  claim every way: Bearing {
    coefficient(result, way) == coefficient(terms, way) - coefficient(terms, back(way, turn))
  }

  var product = copy terms
  for exponent, amount in terms {
    invariant every way: Bearing {
      from = back(way, turn)
      taken = if _rest.has(from) { 0 } else { coefficient(terms, from) }
      coefficient(product, way) == coefficient(terms, way) - taken
    }

    product.get_or_insert(bearing.turned(exponent, turn), 0) -= amount
  }

  product
}

spec fn coefficient(terms: Map<Bearing, Length>, way: Bearing) -> Int {
  (terms.get(way) else 0).units
}

spec fn back(way: Bearing, turn: Bearing) -> Bearing {
  if way >= turn { way - turn } else { way - turn + 1_296_000 }
}

// How far the calls run on one bearing, in millionths. This is a coefficient of P.
spec fn run(calls: [Course], way: Bearing) -> Int {
  calls.sum(call => if call.bearing == way { call.distance.units } else { 0 })
}

// These are the coefficients after each factor of Q in turn.
spec fn after_halves(calls: [Course], way: Bearing) -> Int {
  run(calls, way) - run(calls, back(way, 648_000))
}

spec fn after_thirds(calls: [Course], way: Bearing) -> Int {
  after_halves(calls, way) - after_halves(calls, back(way, 432_000))
}

spec fn after_fifths(calls: [Course], way: Bearing) -> Int {
  after_thirds(calls, way) - after_thirds(calls, back(way, 259_200))
}

pub spec fn closes(calls: [Course]) -> Bool {
  opaque
  every way: Bearing { after_fifths(calls, way) == 0 }
}

// Three figures plainly close: a line and its return, an equilateral triangle and a regular
// pentagon. Each runs equally far on bearings that are a half, a third or a fifth of a turn apart.
// Calls that pass the test, walked six times over, are just such figures in another order, some of
// them walked backward. So a real gap never passes.
pub proof fn closed_calls_regroup(calls: [Course], way: Bearing) {
  require closes(calls)

  claim 6 * run(calls, way) == lines(calls, way) + triangles(calls, way) + pentagons(calls, way)
  claim lines(calls, way) == lines(calls, back(way, 648_000))
  claim triangles(calls, way) == triangles(calls, back(way, 432_000))
  claim pentagons(calls, way) == pentagons(calls, back(way, 259_200))
}

// How far each kind of figure runs on one bearing.
spec fn lines(calls: [Course], way: Bearing) -> Int {
  3 * (run(calls, way) + run(calls, back(way, 648_000)))
}

spec fn triangles(calls: [Course], way: Bearing) -> Int {
  after_halves(calls, way)
    + after_halves(calls, back(way, 432_000))
    + after_halves(calls, back(way, 864_000))
}

spec fn pentagons(calls: [Course], way: Bearing) -> Int {
  2 * after_thirds(calls, way) + after_thirds(calls, back(way, 432_000))
}

// The length of the sides of each figure, by the least of its bearings.
pub spec data Figures { lines: List<Int>, triangles: List<Int>, pentagons: List<Int> }

spec fn Figures.run(self, way: Bearing) -> Int {
  (@lines.get(way % 648_000) else 0)
    + (@triangles.get(way % 432_000) else 0)
    + (@pentagons.get(way % 259_200) else 0)
}

// Any calls that are made of those figures pass the test. That no other calls close is a theorem of
// Rédei and de Bruijn, which isn't proved here.
pub proof fn regrouped_calls_close(calls: [Course], figures: Figures) {
  require every way: Bearing { run(calls, way) == figures.run(way) }

  claim closes(calls)

  prove every way: Bearing { after_fifths(calls, way) == 0 } by {
    figures_cancel(calls, figures, way)
  }
}

proof fn figures_cancel(calls: [Course], figures: Figures, way: Bearing) {
  require every other: Bearing { run(calls, other) == figures.run(other) }

  claim after_fifths(calls, way) == 0

  prove every other: Bearing {
    other % 648_000 == back(other, 648_000) % 648_000
      and other % 432_000 == back(other, 432_000) % 432_000
      and other % 259_200 == back(other, 259_200) % 259_200
  }

  prove every other: Bearing {
    back(back(other, 432_000), 648_000) == back(back(other, 648_000), 432_000)
      and back(back(other, 259_200), 648_000) == back(back(other, 648_000), 259_200)
      and back(back(other, 259_200), 432_000) == back(back(other, 432_000), 259_200)
  }
}
