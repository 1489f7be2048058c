// The errors for statements that have no meaning.

import dimensions { ModelError, diagnose, infer }
import ./models { model_of, refusal }
import ./shop { shop }

test refusal {
  ["x: time", "x: mass"]      => "declaration of x: there's already a different one"
  ["x: lenght"]               => "declaration of x: lenght isn't one of the model's base dimensions"
  ["lgo(x)"]                  => "formula lgo(x): there's no function called lgo"
  ["sqrt()"]                  => "formula sqrt(): sqrt is given the wrong number of arguments"
  ["f(a) := a", "g() := f()"] => "helper g: f is given the wrong number of arguments"
  ["x^(1/0)"]                 => "formula x^(1/0): an exponent divides by zero"
  ["x^2^2^99"]                => "formula x^2^2^99: a number has more than 5000 digits"
  ["f(a, a) := a"]            => "helper f: it has two parameters called a"
  ["f(a) := f(a)"]            => "helper f: it calls itself, directly or through other helpers"
  ["f(a) := a +"]             => "helper f: expected a number, a name or a (, on line 1, column 4"
}

test "a number may have 5,000 digits, and no more" {
  expect refusal(["9".repeat(5000)]) == "accepted"
  expect refusal(["9".repeat(5001)]).contains("a number has more than 5000 digits")
}

test "a number that's too large is refused as it's added, even where its value isn't needed" {
  formula = each("x = 1e99999", "y = a^(n + 1e99999)")
  expect model_of([formula]) fails ModelError { problem: :syntax(_), .. }
  expect refusal([formula]).contains("a number has more than 5000 digits")
}

test "a diagnosis refuses the models that a report does, with the same errors" {
  model = shop([
    "x = bill + hours",
    each("y: lenght", "y = lgo(x)", "y = sqrt()", "y = x^(1/0)", "f(a) := f(a)", "f(a) := g(a)"),
  ])

  var errors = List<Text>()
  _ = infer(model) catch e { errors.push("{e}") }
  _ = diagnose(model, most_statements: each(0, 3)) catch e { errors.push("{e}") }
  expect errors.size == 2 and errors[0] == errors[1]
}
