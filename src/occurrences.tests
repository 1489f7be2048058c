import ./fraction { Fraction }

test "trees that are written the same are occurrences of one expression" {
  a = Expression.variable("a")
  (first, second): (Expression, Expression) = each(
    (a, :sum([:product([a])])),
    (:call("f", [:product([a])]), :call("f", [a])),
    (:sum([]), :number(Fraction(0))),
    (:number(Fraction(-2)), :negate(:number(Fraction(2)))),
  )

  tree = Expression.call("max", [first, :variable("b"), second])
  expect [0, 1, 2].map(at => occurrence_at(tree, [Size(at)])) == [some(1), none, some(2)]
}

test "a sum of one term is the same occurrence as that term" {
  expect occurrence_at(:sum([:variable("a")]), [0]) is none
}
