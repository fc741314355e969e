// Decides whether calls return exactly to the point of beginning.
//
// Floats can't decide that. Rounding leaves a gap in a perfect rectangle, and any tolerance that
// hid it would hide some real gaps too. So this works in whole numbers.
//
// Let z be the complex number that turns by one second. Calls close if P(z) = 0, where P is the
// polynomial with a term `distance * x^bearing` for each call. P has whole coefficients, so it's
// then 0 at every primitive Nth root of unity, for N = 1,296,000. The primes in N are 2, 3 and 5,
// so the other Nth roots are just the roots of Q = (1 - x^(N/2)) (1 - x^(N/3)) (1 - x^(N/5)).
// Calls therefore close exactly when P * Q is 0 at every Nth root, which means that all of its
// coefficients are 0 once its exponents are taken modulo N.
import ./bearing { Bearing, full_turn }
import ./deed { Call, Length }

pub fn is_exact(calls: [Call]) -> Bool {
  var terms = Map<Bearing, Length>()
  for call in calls { terms.get_or_insert(call.bearing, 0) += call.distance }
  for prime in [2, 3, 5] { terms = minus_turned_copy(terms, full_turn / prime) }
  terms.all((_, coefficient) => coefficient == 0)
}

// Multiplies a polynomial by 1 - x^turn.
fn minus_turned_copy(terms: Map<Bearing, Length>, turn: Int) -> Map<Bearing, Length> {
  var product = copy terms
  for exponent, coefficient in terms {
    product.get_or_insert(bearing.turned(exponent, turn), 0) -= coefficient
  }

  product
}
