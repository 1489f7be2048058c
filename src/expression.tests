test "an expression is written with just the parentheses that it needs" {
  a = Expression.variable("a")
  difference = Expression.sum([a, :negate(:sum([a, a]))])
  expect "{difference}" == "a - (a + a)"
  expect "{Expression.product([difference, :reciprocal(:power(a, :negate(a)))])}"
    == "(a - (a + a)) / a^-a"
  expect "{Expression.power(:number(Fraction(-2)), :reciprocal(a))}" == "(-2)^(1 / a)"
  expect "{Expression.compare(:at_most, :call("f", [a, :sum([])]), :product([]))}" == "f(a, 0) <= 1"
}

test "a number is written as a decimal if it has one" {
  expect number_text(Fraction(981, 100)) == "9.81"
  expect number_text(Fraction(-1, 1024)) == "-0.0009765625"
  expect number_text(Fraction(100)) == "100"
  expect number_text(Fraction(1, 3)) == "(1/3)"
}

test "every subexpression is visited, and can be found by its path" {
  a = Expression.variable("a")
  tree = Expression.compare(:equal, a, :call("f", [:negate(a), :power(a, :variable("n"))]))
  var seen = List<Text>()
  tree.each_subexpression(each => seen.push("{each}"))
  expect seen == ["a = f(-a, a^n)", "a", "f(-a, a^n)", "-a", "a", "a^n", "a", "n"]
  expect tree.subexpression_at([1, 1, 1]) == :variable("n")
}
