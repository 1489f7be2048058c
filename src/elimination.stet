// Gaussian elimination in whole numbers, which records how each row was made.
//
// An equation's first `base_count` indexes are base dimensions, and the rest are unknowns. A later
// unknown is always solved in terms of earlier ones, so the caller chooses which are left free by
// how it numbers them.

part proofs/elimination

import big { Integer, Nat }
import ./ordering { nearest_first }
import ./vector {
  Entry, Values, Vector, combine, common_divisor, divide, factor_at, is_sparse, mentions, total,
  unit, value_at,
}

// The terms are the sum of the equations that `weights` names, each times its weight.
pub data Row { terms: Vector, weights: Vector }

// For a row with no unknowns, whether any base dimension is left in it.
pub fn Row.is_contradiction(self) -> Bool { not @terms.is_empty() }

// Adds the multiple of `other` that cancels a factor which is `own` here and `others` there.
pub fn Row.cancel(self, own: Integer, other: Row, others: Integer) -> Row {
  claim if is_sparse(@terms) and is_sparse(other.terms) { is_sparse(result.terms) }
  claim every values: Values {
    if others.value() != 0
        and total(result.terms, values) == 0
        and total(other.terms, values) == 0 {
      total(@terms, values) == 0
    }
  }

  claim every weight in result.weights {
    mentions(@weights, weight.index) or mentions(other.weights, weight.index)
  }

  scale = own.neg()
  var terms = combine(others, @terms, scale, other.terms)
  var weights = combine(others, @weights, scale, other.weights)

  // Without this, the numbers would double in length at each step.
  divisor = common_divisor(terms, common_divisor(weights, Nat.zero())).to_integer()
  divide(edit terms, divisor)
  divide(edit weights, divisor)
  Row { terms, weights }
}

// Cancels one equation from the row, by way of `other`, in which that equation has this `weight`.
// Returns none if the row doesn't use the equation.
pub fn Row.cancel_equation(self, weight: Entry, other: Row) -> Row? {
  own = try factor_at(@weights, weight.index)
  @cancel(own, other, weight.factor)
}

pub type Echelon {
  // For each unknown that isn't free, the row that ends with it.
  pub readonly pivots: Map<Size, Row>,

  // A row with no unknowns for each equation that earlier ones span. It's a contradiction if any
  // base dimension is left in it. Its equations are a minimal dependent set, since all but one of
  // them went into the pivots, and so are independent.
  pub readonly dependencies: List<Row>,
}

// Whether the equation at this position went into some pivot.
pub spec fn Echelon.draws_on(self, position: Int) -> Bool {
  any _, row in @pivots { mentions(row.weights, position) }
}

// Fractions, as whole values over a common denominator.
pub spec data Scaled { values: Values, scale: Int }

// Whether the chosen equations have a solution for any values of the bases and the free unknowns.
pub spec fn Echelon.shows_solvable(self, equations: [Vector], chosen: [Size]) -> Bool {
  opaque

  every given: Values {
    any found: Scaled {
      @extends(given, found) and every position in chosen {
        position < equations.size and total(equations[position], found.values) == 0
      }
    }
  }
}

// Whether `found` has the given value for every index that isn't a pivot's.
pub spec fn Echelon.extends(self, given: Values, found: Scaled) -> Bool {
  found.scale > 0 and every index: Size {
    @pivots.has(index) or value_at(found.values, index) == found.scale * value_at(given, index)
  }
}

// Eliminates the equations whose positions are `chosen`, in that order.
pub fn eliminate(equations: [Vector], chosen: [Size], base_count: Size) -> Echelon {
  claim every position: Size {
    if result.draws_on(position) { chosen.has(position) }
  }

  claim every unknown, _ in result.pivots { unknown >= base_count }
  claim if equations.all(equation => is_sparse(equation))
      and result.dependencies.all(row => row.terms.is_empty()) {
    result.shows_solvable(equations, chosen)
  } by {
    solvable(result, equations, chosen)
  }

  var echelon = Echelon { pivots: Map(), dependencies: [] }
  for at, position in chosen {
    // Nothing is lost: whatever solves the rows solves each equation so far.
    invariant if equations.all(equation => is_sparse(equation)) {
      echelon.is_triangular() and echelon.implies(equations, chosen[..at])
    }

    echelon.add(Row { terms: equations[position], weights: unit(position) }, base_count)
  }

  echelon
}

pub fn eliminate_all(equations: [Vector], base_count: Size) -> Echelon {
  positions = List<Size>.filled_by(equations.size, position => position)
  eliminate(equations, nearest_first(equations, positions, base_count), base_count)
}

pub fn Echelon.has_contradiction(self) -> Bool {
  @dependencies.any(row => not row.terms.is_empty())
}

fn Echelon.add(edit self, take added: Row, base_count: Size) {
  claim every unknown, _ in @pivots { unknown >= base_count or (old @pivots).has(unknown) }
  claim if (old self).is_triangular() and is_sparse((old added).terms) {
    @is_triangular() and every values: Values {
      if @holds(values) {
        (old self).holds(values) and total((old added).terms, values) == 0
      }
    }
  }

  claim every position: Size {
    if @draws_on(position) {
      (old self).draws_on(position) or mentions((old added).weights, position)
    }
  }

  var row = added
  while row.terms.last() is some(last) and last.index >= base_count {
    invariant if @is_triangular() and is_sparse((old added).terms) {
      is_sparse(row.terms) and every values: Values {
        if @holds(values) and total(row.terms, values) == 0 {
          total((old added).terms, values) == 0
        }
      }
    }

    invariant every weight in row.weights {
      @draws_on(weight.index) or mentions((old added).weights, weight.index)
    }

    unknown = last.index
    pivot = @pivots.get(unknown) else {
      @pivots[unknown] = row
      return
    }

    row = row.cancel(last.factor, pivot, pivot.last_factor())
  }

  @dependencies.push(row)
}

// Cancels a row's last unknown, until it has none or ends with one that's free.
pub fn Echelon.reduce(self, take original: Row) -> Row {
  var row = original
  while row.terms.last() is some(last) and @pivots.get(last.index) is some(pivot) {
    row = row.cancel(last.factor, pivot, pivot.last_factor())
  }

  row
}

fn Row.last_factor(self) -> read Integer { @terms[@terms.size - 1].factor }

pub fn Echelon.is_free(self, unknown: Size) -> Bool { not @pivots.has(unknown) }

// Substitutes, so that each unknown below `end` is given by free unknowns and base dimensions
// alone.
pub fn Echelon.solve_below(edit self, end: Size) {
  claim every position: Size {
    if @draws_on(position) { (old self).draws_on(position) }
  }

  for unknown in @pivots.keys().filter(unknown => unknown < end).sorted() {
    invariant every position: Size {
      if @draws_on(position) { (old self).draws_on(position) }
    }

    var row = @pivots.swap_remove(unknown) else panic("the unknown is one of the keys")
    for earlier in row.terms[..row.terms.size - 1].map(entry => entry.index) {
      invariant every weight in row.weights { (old self).draws_on(weight.index) }

      pivot = @pivots.get(earlier) else continue
      own = factor_at(row.terms, earlier) else panic("a solved row has no other solved unknown")
      row = row.cancel(own, pivot, pivot.last_factor())
    }

    @pivots[unknown] = row
  }
}
