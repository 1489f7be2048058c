// Why an echelon with no contradiction has a solution: its pivots can be solved one at a time, from
// the first unknown to the last.

part of elimination

// Whether each pivot ends with its own unknown.
spec fn Echelon.is_triangular(self) -> Bool {
  every unknown, row in @pivots { ends_with(row.terms, unknown) }
}

spec fn ends_with(terms: [Entry], unknown: Int) -> Bool {
  is_sparse(terms) and terms.size > 0 and terms[terms.size - 1].index == unknown
}

spec fn Echelon.holds(self, values: Values) -> Bool {
  (every _, row in @pivots { total(row.terms, values) == 0 })
    and every row in @dependencies { total(row.terms, values) == 0 }
}

// Whether every solution of the rows is a solution of the chosen equations.
spec fn Echelon.implies(self, equations: [Vector], chosen: [Size]) -> Bool {
  every position in chosen {
    position < equations.size and every values: Values {
      if @holds(values) { total(equations[position], values) == 0 }
    }
  }
}

// Solves the pivots of the unknowns below `end`.
spec fn Echelon.solved(self, given: Values, end: Int) -> Scaled {
  opaque

  if end <= 0 { return Scaled { values: given, scale: 1 } }
  before = @solved(given, end - 1)
  if end - 1 > 1 << 56 { return before }
  row = @pivots.get(end - 1) else return before
  solve_last(row.terms, before)
}

// Changes the last term's value so that the total is 0. That divides by its factor, so everything
// is first multiplied by the factor's square, which keeps the scale positive.
spec fn solve_last(terms: [Entry], before: Scaled) -> Scaled {
  last = terms.last() else return before
  factor = last.factor.value()
  rest = total(terms[..terms.size - 1], before.values)
  Scaled {
    values: rescaled(before.values, factor * factor, last.index, -factor * rest),
    scale: factor * factor * before.scale,
  }
}

// Multiplies every value by `scale`, except for one that's replaced.
spec fn rescaled(values: Values, scale: Int, replaced: Int, value: Int) -> Values {
  opaque

  indexes = range_list(0, max(values.numbers.size, replaced + 1))
  Values {
    numbers: indexes.map(index => if index == replaced {
      value
    } else {
      scale * value_at(values, index)
    }),
  }
}

proof fn rescaled_at(values: Values, scale: Int, replaced: Int, value: Int, index: Int) {
  require index >= 0
  claim value_at(rescaled(values, scale, replaced, value), index)
    == if index == replaced { value } else { scale * value_at(values, index) }
}

proof fn scaled_total(terms: [Entry], before: Values, after: Values, scale: Int) {
  require every term in terms {
    value_at(after, term.index) == scale * value_at(before, term.index)
  }

  claim total(terms, after) == scale * total(terms, before)
}

// Solving one row keeps each earlier row solved.
proof fn keeps_earlier(terms: [Entry], unknown: Int, before: Scaled, earlier: [Entry]) {
  require ends_with(terms, unknown), every term in earlier { term.index < unknown }
  claim total(earlier, solve_last(terms, before).values)
    == terms[terms.size - 1].factor.value() * terms[terms.size - 1].factor.value()
      * total(earlier, before.values)

  factor = terms[terms.size - 1].factor.value()
  rest = total(terms[..terms.size - 1], before.values)
  after = solve_last(terms, before).values
  prove every term in earlier {
    value_at(after, term.index) == factor * factor * value_at(before.values, term.index)
  } by {
    rescaled_at(before.values, factor * factor, unknown, -factor * rest, term.index)
  }

  scaled_total(earlier, before.values, after, factor * factor)
}

proof fn solves_last(terms: [Entry], unknown: Int, before: Scaled) {
  require ends_with(terms, unknown)
  claim total(terms, solve_last(terms, before).values) == 0

  factor = terms[terms.size - 1].factor.value()
  rest = total(terms[..terms.size - 1], before.values)
  keeps_earlier(terms, unknown, before, terms[..terms.size - 1])
  rescaled_at(before.values, factor * factor, unknown, -factor * rest, unknown)
}

proof fn keeps_given(
  echelon: Echelon,
  given: Values,
  unknown: Size,
  terms: [Entry],
  before: Scaled,
) {
  require ends_with(terms, unknown), echelon.pivots.has(unknown), echelon.extends(given, before)
  claim echelon.extends(given, solve_last(terms, before))

  factor = terms[terms.size - 1].factor.value()
  rest = total(terms[..terms.size - 1], before.values)
  after = solve_last(terms, before)
  prove every index: Size {
    if not echelon.pivots.has(index) {
      value_at(after.values, index) == after.scale * value_at(given, index)
    }
  } by {
    rescaled_at(before.values, factor * factor, unknown, -factor * rest, index)
  }
}

proof fn solved_below(echelon: Echelon, given: Values, end: Int) {
  require echelon.is_triangular(), 0 <= end <= (1 << 56) + 1
  claim echelon.extends(given, echelon.solved(given, end))
  claim every unknown, row in echelon.pivots {
    if unknown < end { total(row.terms, echelon.solved(given, end).values) == 0 }
  }

  if end > 0 {
    solved_below(echelon, given, end - 1)
    before = echelon.solved(given, end - 1)
    if echelon.pivots.get(end - 1) is some(last) {
      solves_last(last.terms, end - 1, before)
      keeps_given(echelon, given, end - 1, last.terms, before)
      prove every unknown, row in echelon.pivots {
        if unknown < end - 1 { total(row.terms, solve_last(last.terms, before).values) == 0 }
      } by {
        keeps_earlier(last.terms, end - 1, before, row.terms)
      }
    }
  }
}

proof fn solvable(echelon: Echelon, equations: [Vector], chosen: [Size]) {
  require echelon.is_triangular(), echelon.implies(equations, chosen)
  require echelon.dependencies.all(row => row.terms.is_empty())
  claim echelon.shows_solvable(equations, chosen)

  prove every given: Values {
    echelon.extends(given, echelon.solved(given, (1 << 56) + 1))
      and echelon.holds(echelon.solved(given, (1 << 56) + 1).values)
  } by {
    solved_below(echelon, given, (1 << 56) + 1)
  }
}
