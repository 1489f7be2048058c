import ./elimination { eliminate_all }
import ./fixtures { sparse }

// Over the bases length and time, and the unknown x: x = length, x^2 = length^2, and x = time.
fn dependencies() -> List<Row> {
  eliminate_all([sparse([-1, 0, 1]), sparse([-2, 0, 2]), sparse([0, -1, 1])], 2).dependencies
}

fn leaves_contradiction(positions: List<Size>) -> Bool {
  equations = Set.of(positions)
  var omission = Omission(equations)
  left = dependencies().filter_map(row => omission.rewrite(row))
  expect left.all(row => not row.weights.any(weight => equations.has(weight.index)))
  left.any(row => row.is_contradiction())
}

test leaves_contradiction {
  []     => true
  [0]    => true
  [1]    => true
  [2]    => false
  [0, 1] => false
}

test "taking off an explanation's discrepancies leaves no contradiction" {
  equations = each(Set<Size>.of([2]), Set<Size>.of([0, 1]))
  var omission = Omission(equations)
  for row in dependencies() { _ = omission.skim(row) }
  expect dependencies().all(row => not corrected(row, omission.discrepancies()).is_contradiction())
}
