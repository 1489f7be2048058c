import ./fixtures { sparse }

// Each equation has one base dimension, and then its unknowns.
test "equations come in order of their distance from those that settle an unknown" {
  equations = [
    sparse([0, 0, 1, -1, 0, 0]),
    sparse([0, 0, 0, 0, 1, -1]),
    sparse([0, 1, -1, 0, 0, 0]),
    sparse([-1, 1, 0, 0, 0, 0]),
  ]

  expect nearest_first(equations, [0, 1, 2, 3], 1) == [3, 2, 0, 1]

  // With nothing to start from, the first one is taken.
  expect nearest_first(equations, [0, 1, 2], 1) == [0, 2, 1]
  expect nearest_first(equations, [], 1).is_empty()
}
