import ./models { report_of }

test "a signature is as general as the body allows" {
  (helper, expected) = each(
    ("f(m, v) := m * v^2 / 2", "('m, 'v) -> 'm * 'v^2"),
    ("f(a, b) := sqrt(a^2 + b^2)", "('a, 'a) -> 'a"),
    ("f(a, b, c) := a + b * c", "('a, 'b, 'a / 'b) -> 'a"),
    ("f(a, b) := a + b^2", "('a, 'a^(1/2)) -> 'a"),
    ("f(p, r, t) := p * exp(r * t)", "('p, 'r, 1 / 'r) -> 'p"),
    ("f(p, r, n) := p * (1 + r)^n", "('p, 1, 1) -> 'p"),
    ("f(t) := t + 60 [time]", "(time) -> time"),
    ("f(unused) := 2", "('unused) -> 1"),
    ("f(a) := max(a, 0)", "('a) -> 'a"),
    ("f(a) := 0 * a", "('a) -> any"),
    ("f() := 3 [money]", "() -> money"),
  )

  expect "{report_of([helper]).signatures["f"]}" == expected
}

test "calls don't narrow a signature" {
  report = report_of(["a: length", "f(p) := p^2", "g(q) := 1 / f(q)", "x = f(a) * g(a)"])
  expect "{report}" == "a: length\nx: 1\nf('p) -> 'p^2\ng('q) -> 1 / 'q^2"
}

test "a signature uses what the rest of the model says about a variable" {
  weight = "weight(m) := m * g"
  expect "{report_of([weight]).signatures["weight"]}" == "('m) -> 'm * dim(g)"
  settled = report_of([weight, "v: length / time", "t: time", "v = g * t"])
  expect "{settled.signatures["weight"]}" == "('m) -> 'm * length / time^2"
}

test "a contradictory helper has no signature" {
  expect report_of(["f(p) := log(p) * (p + 1 [time])", "g(p) := p"]).signatures.keys() == ["g"]
}

test "a parameter uses what the rest of the model says about a variable" {
  (line, expected) = each(
    ("t: time", "(time) -> time"),
    ("2 * t = sqrt(9 [money])", "(money^(1/2)) -> money^(1/2)"),
    ("t = u^2", "(dim(u)^2) -> dim(u)^2"),
    ("t > 0", "(dim(t)) -> dim(t)"),
  )

  expect "{report_of(["f(p) := p + t", line]).signatures["f"]}" == expected
}

test "a signature draws nothing from a formula that's set aside" {
  report = report_of(["f(p) := p + t", "t = 1 [time]", "t = 1 [length]"])
  expect "{report.signatures["f"]}" == "(dim(t)) -> dim(t)"
}
