// Turns the solver's work into conclusions, without trusting it.
//
// The solver only proposes weights. These functions add up the original equations with those
// weights and read the conclusion from the sum, so a slip in the solver is a panic and not a false
// report.
//
// In the claims, `values` is a way to give dimensions to the unknowns, seen along one base
// dimension: each unknown's exponent of that base, times a common denominator. The base's own value
// is that denominator. So claims about all whole numbers cover all fractions.

import big { Integer }
import ./form { Form }
import ./vector { Entry, Values, Vector, combine, factor_at, is_sparse, total, unit, value_at }

// Whether the values satisfy each equation that has a weight.
pub spec fn satisfies(values: Values, equations: [Vector], weights: [Entry]) -> Bool {
  every weight in weights {
    weight.index < equations.size and total(equations[weight.index], values) == 0
  }
}

pub spec fn is_along(values: Values, base: Int, base_count: Int) -> Bool {
  value_at(values, base) > 0
    and every other in 0..base_count { other == base or value_at(values, other) == 0 }
}

// Returns a base dimension whose exponents no choice of the unknowns can balance in all the
// equations that have a weight. Returns none if the weights don't show one.
pub fn unbalanced_base(equations: [Vector], weights: [Entry], base_count: Size) -> Size? {
  claim if result is some(base) {
    base < base_count and every values: Values {
      if is_along(values, base, base_count) { not satisfies(values, equations, weights) }
    }
  }

  sum = weighted_sum(equations, weights)
  first = try sum.first()
  if first.factor.is_zero() or not has_only_bases(sum, base_count) { return none }
  if sum[1..].any(entry => entry.index == first.index) { return none }

  // Along that base, the sum is its one term, and so isn't 0.
  prove every values: Values {
    if is_along(values, first.index, base_count) { total(sum, values) != 0 }
  }

  first.index
}

// An unknown's dimension. It's settled if it doesn't depend on any other unknown.
pub data Solution { form: Form, is_settled: Bool }

// Returns what the equations that have a weight force an unknown to be, or none if the weights
// don't show that.
pub fn forced_solution(
  equations: [Vector],
  weights: [Entry],
  unknown: Size,
  base_count: Size,
) -> Solution? {
  proved require every equation in equations { is_sparse(equation) }
  claim if result is some(solution) {
    every values: Values {
      if satisfies(values, equations, weights) {
        solution.form.denominator.value() * value_at(values, unknown)
          == total(solution.form.terms, values)
      }
    }
  }

  sum = weighted_sum(equations, weights)
  denominator = try factor_at(sum, unknown)
  if denominator.is_zero() { return none }
  terms = combine(denominator, unit(unknown), Integer.from_int(-1), sum)
  is_settled = has_only_bases(terms, base_count)
  Solution { form: Form(terms, denominator), is_settled }
}

fn has_only_bases(vector: [Entry], base_count: Size) -> Bool {
  vector.all(entry => entry.index < base_count)
}

// Adding by halves keeps a long sum from being copied once for each equation.
fn weighted_sum(equations: [Vector], weights: [Entry]) -> Vector {
  claim terminates
  claim if every equation in equations { is_sparse(equation) } { is_sparse(result) }
  claim every values: Values {
    if satisfies(values, equations, weights) { total(result, values) == 0 }
  }

  one = Integer.from_int(1)
  match weights {
    [] => []
    [weight] => combine(weight.factor, equations[weight.index], one, [])
    else => {
      half = weights.size / 2

      // allow(deep-input): each call halves the list.
      combine(
        one,
        weighted_sum(equations, weights[..half]),
        one,
        weighted_sum(equations, weights[half..]),
      )
    }
  }
}
