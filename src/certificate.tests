import ./fraction { Fraction }
import ./fixtures { sparse }

// Over the bases length and time, and the unknowns x and y: x = length, x = time, and y^2 = x.
fn sample() -> List<Vector> {
  [sparse([-1, 0, 1, 0]), sparse([0, -1, 1, 0]), sparse([0, 0, -1, 2])]
}

test "weights that cancel every unknown, and leave a base, show a contradiction" {
  expect unbalanced_base(sample(), sparse([1, -1, 0]), 2) == 0
}

test "other weights don't" {
  expect unbalanced_base(sample(), sparse(each([1, 1, 0], [1, 0, 1], [0, 0, 0])), 2) is none
  expect unbalanced_base([sparse([1, 1]), sparse([2, 2])], sparse([2, -1]), 1) is none
}

test "an unknown is settled only if no other is left in its sum" {
  settled = forced_solution(sample(), sparse([1, 0, 1]), 3, 2) else panic("y is in the sum")
  expect settled.is_settled and settled.form.exponents() == [(0, Fraction(1, 2))]
  open = forced_solution(sample(), sparse([0, 0, 1]), 3, 2) else panic("y is in the sum")
  expect not open.is_settled and open.form.exponents() == [(2, Fraction(1, 2))]
  expect forced_solution(sample(), sparse([1, 0, 0]), 3, 2) is none
}
