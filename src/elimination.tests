import ./fixtures { numbers_below, sparse }

// These have one base dimension, and then the unknowns x and y.
test "two equations settle two unknowns" {
  var echelon = eliminate([sparse([-2, 1, 1]), sparse([-1, 1, -1])], [0, 1], 1)
  echelon.solve_below(3)
  expect echelon.pivots[1].terms == sparse([-3, 2, 0])
  expect echelon.pivots[2].terms == sparse([-1, 0, 2])
  expect echelon.dependencies.is_empty()
}

test "the first unknown is the one that's left free" {
  echelon = eliminate([sparse([-2, 1, 1])], [0], 1)
  expect echelon.is_free(1) and not echelon.is_free(2)
}

test "a dependency names just the equations that it needs" {
  equations = [sparse([-1, 1, 0]), sparse([0, 0, 1]), sparse([-1, 2, 0])]
  expect eliminate(equations, [0, 1, 2], 1).dependencies
    == [Row { terms: sparse([1, 0, 0]), weights: sparse([-2, 0, 1]) }]
}

test "an equation is cancelled from a row only if the row uses it" {
  row = Row { terms: sparse([1]), weights: sparse([2, 1, 0]) }
  other = Row { terms: sparse([1]), weights: sparse([1, 0, 1]) }
  expect row.cancel_equation(other.weights[0], other)
    == Row { terms: sparse([-1]), weights: sparse([0, 1, -2]) }
  expect row.cancel_equation(other.weights[1], other) is none
}

type Small = Int where -2 <= it <= 2

test "every row is the sum that its weights say" (rows: List<[Small; 5]>) {
  equations = rows.map(row => sparse(row.map(n => Int(n))))
  var echelon = eliminate(equations, numbers_below(rows.size), 1)
  echelon.solve_below(5)
  made = echelon.pivots.values() + echelon.dependencies
  expect made.size == rows.size
  for row in made {
    var sum = Vector()
    for weight in row.weights {
      sum = combine(Integer.from_int(1), sum, weight.factor, equations[weight.index])
    }

    expect sum == row.terms
  }
}
