import dimensions { Report, infer }
import ./models { model_of, report_of, suspects, verdict_of }

test "a conflict lists just the places that it needs, and spares the rest of the model" {
  var model = model_of(["d: length", "t: time", "m: mass"])
  model.add_formula("speed", "v = d / t")
  model.add_formula("limit", "v < 2 * d")
  model.add_formula("momentum", "p = m * v")
  model.add_formula("area", "a = d^2")
  expect "{infer(model)}" == """
    a: length^2
    d: length
    m: mass
    p: disputed
    t: time
    v: disputed
    these can't all hold:
      - declaration of t: `t` is time
      * formula limit: the sides of `v < 2 * d` must match
      * formula speed: the sides of `v = d / t` must match
    set aside: formula limit, formula speed
    """
}

test "a variable isn't assigned by a majority, or by whichever formula comes first" {
  lines = ["a: length", "t: time", "x = a", "x = t", "x = 2 * t", "x = 3 * t"]
  expect verdict_of("x", lines) == "disputed"
  expect suspects(report_of(lines)) == [["x = a"]]
  expect report_of(lines).set_aside.size == 4
}

test "nothing is drawn from any part of a contradictory formula" {
  expect verdict_of("x", ["a: length", "t: time", each("x = a + t", "x = log(a)", "x = a^t")])
    == "disputed"
}

test "a variable that sound formulas settle keeps its dimension" {
  expect verdict_of("x", ["a: length", "t: time", "x = a", "x * a = x * t"]) == "length"
}

test "two mistakes are both reported, even if they share a formula" {
  report =
    report_of(["d: length", "t: time", "m: mass", "v = d / t", "v = 2 * d / t", "v > m", "v > t"])
  expect suspects(report).sorted() == [["v > m"], ["v > t"]]

  // Here nothing vouches for the shared formula.
  unsure = report_of(["d: length", "t: time", "m: mass", "v = d / t", "w = v + m", "x = v + t"])
  expect unsure.conflicts.size == 2
  expect suspects(unsure).any(found => found.has("m"))
    and suspects(unsure).any(found => found.has("t"))
}

test "a place's path leads to its expression" {
  report = report_of(["a: length", "x = 2 * log(a)"])
  place = report.conflicts[0].places[1]
  expect place.path == [1, 1, 0] and place.expression == :variable("a")
  expect place.rule == :pure_argument("log")
}

test "a contradiction needs no declaration" {
  expect report_of(["1 [length] < 1 [time]"]).conflicts[0].places.size == 1
}

test "a disputed variable isn't said to need a declaration" {
  report = report_of(["a: length", "t: time", "x = a + t", "y = x * z"])
  expect report.needs_declaration == ["z"] and report.variables["y"] == :disputed
}

test "every separate mistake gets a conflict of its own" {
  slips = List.filled_by(each(3, 40), n => "a^{n + 1} < t")
  var model = model_of(["a: length", "t: time"])
  for slip in slips { model.add_formula(slip, slip) }
  expect suspects(infer(model)).map(found => found.join(", ")).sorted() == slips.sorted()
}

test "a place says what's required of it" {
  (formula, expected) = each(
    ("max(a, t)", "`t` must match the other values in max"),
    ("if(a, a, t)", "`t` must match the other values in if"),
    ("ln(t)", "`t` must be a pure number, for ln"),
    ("round(a, t)", "`t` must be a pure number, for round"),
    ("2^t", "`t` must be a pure number, as it's an exponent"),
    ("t^n", "`t` must be a pure number, as its exponent isn't a constant"),
    ("twice(a) < t", "`twice(a)` has the dimension that twice returns"),
  )

  report = report_of(["a: length", "t: time", "twice(p) := 2 * p", formula])
  expect report.conflicts[0].places.any(place => "{place}" == "formula {formula}: {expected}")
}

fn report_by_line(formulas: [Str]) -> Report {
  var model = model_of(["a: length", "t: time"])
  for at, formula in formulas { model.add_formula("line {at + 1}", formula) }
  infer(model)
}

test "formulas that are labeled by their lines get the same conflicts in another order" {
  first = report_by_line(["x = z", "x = t", "x = a * z", "z = t", "y = x * y"])
  second = report_by_line(["y = x * y", "x = a * z", "z = t", "x = t", "x = z"])
  expect first.conflicts.size == second.conflicts.size
  expect suspects(first).map(found => found.sorted())
    == suspects(second).map(found => found.sorted())
}

test "sums that are built in pairs don't lead a conflict through the whole model" {
  var model = model_of(["total0: money", "fee: money", "t: time", "total40 < t"])
  for n in 0..40 {
    model.add_formula("row {n}", "total{n + 1} = ((total{n} + fee) + fee) + fee")
  }

  expect "{infer(model).conflicts[0]}" == """
    these can't all hold:
      - declaration of fee: `fee` is money
      - declaration of t: `t` is time
      - formula row 39: `fee` must match the other terms of its sum
      * formula row 39: the sides of `total40 = ((total39 + fee) + fee) + fee` must match
      * formula total40 < t: the sides of `total40 < t` must match
    """
}
