// Runs large models whose true dimensions are known, and prints how long each takes. An argument
// sets the number of formulas.

import dimensions { Dimension, Fraction, Model, Source, diagnose, infer }
import random { Rng }
import ./support/shorthand { add_assignment }
import ./support/timing { WrongAnswer, timed }

const bases: List<Text> = ["length", "mass", "money", "time"]
const declared_count = 12

data Sample { model: Model, truth: List<Dimension>, wrong_formulas: List<Source> = [] }

fn random_dimension(edit rng: Rng) -> Dimension {
  var product = Dimension.pure()
  for base in bases {
    product = product.times(Dimension.base(base).pow(Fraction(rng.below(5) - 2)))
  }

  product
}

fn declared_sample(edit rng: Rng) -> Sample {
  var sample = Sample { model: Model(bases.map(base => base[..])), truth: [] }
  for n in 0..declared_count {
    sample.truth.push(random_dimension(edit rng))
    sample.model.declare_dimension("v{n}", sample.truth[n])
  }

  sample
}

// Each formula works out a variable from those among the `reach` before it. Half of them add a
// second term, which links the model tightly. A mistake is a second term of the wrong dimension.
fn spreadsheet(count: Size, reach: Size, mistake_every: Size?) -> Sample {
  var rng = random.new(1)
  var sample = declared_sample(edit rng)
  sample.model.add_helper("blend", ["a", "b"], "sqrt(a * b)")
  for n in declared_count..declared_count + count {
    picks = List.filled_by(3, _ => n - 1 - rng.below(min(n, reach)))
    (a, b, c) = (sample.truth[picks[0]], sample.truth[picks[1]], sample.truth[picks[2]])
    (term, dimension) = match rng.below(3) {
      0 => ("v{picks[0]} * v{picks[1]}", a.times(b))
      1 => ("v{picks[0]} / v{picks[1]}", a.per(b))
      else => ("blend(v{picks[0]}, v{picks[1]})", a.times(b).pow(Fraction(1, 2)))
    }

    is_mistake = mistake_every is some(gap) and n % gap == gap - 1
    rate = if is_mistake {
      dimension.per(c).times(Dimension.base("time"))
    } else {
      dimension.per(c)
    }

    extra = if is_mistake or n % 2 == 0 { " + 3 [{rate}] * v{picks[2]}" } else { "" }
    sample.model.add_formula("f{n}", "v{n} = {term}{extra}")
    sample.truth.push(dimension)
    if is_mistake { sample.wrong_formulas.push(:formula("f{n}")) }
  }

  sample
}

// No formula settles anything alone, so all of them have to be solved together.
fn simultaneous(count: Size) -> Sample {
  var rng = random.new(2)
  var sample = declared_sample(edit rng)
  for _ in 0..count { sample.truth.push(random_dimension(edit rng)) }
  for n in declared_count..sample.truth.size {
    // The large power outweighs the others, so there's only one solution.
    var product = "v{n}^5", dimension = sample.truth[n].pow(Fraction(5))
    for _ in 0..4 {
      other = rng.below(sample.truth.size)
      product.add(" / v{other}")
      dimension = dimension.per(sample.truth[other])
    }

    sample.model.add_formula("f{n}", "{product} = 1 [{dimension}]")
  }

  sample
}

// Each formula adds 30 terms to the one before, two at a time, as in a tree from most parsers.
fn pairwise_sums(count: Size) -> Sample {
  var rng = random.new(3)
  var sample = declared_sample(edit rng)
  for n in declared_count..declared_count + count {
    var sum = "v{n - 1}"
    for _ in 0..30 {
      sum = "({sum} + v{declared_count - 1 + rng.below(n - declared_count + 1)})"
    }

    sample.model.add_formula("f{n}", "v{n} = {sum}")
    sample.truth.push(sample.truth[n - 1])
  }

  sample
}

// Each formula calls one of a chain of helpers, whose innermost ties fee to a declared variable.
// The last formula passes the wrong dimension.
fn nested_helpers(count: Size) -> Sample {
  var rng = random.new(4)
  var sample = declared_sample(edit rng)
  sample.model.add_helper("total0", ["p"], "p + fee + v0")
  for n in 1..count {
    sample.model.add_helper("total{n}", ["p"], "2 * total{n - 1}(p)")
  }

  for n in declared_count..declared_count + count {
    earlier = if n == declared_count { 0 } else { n - 1 }
    sample.model.add_formula("f{n}", "v{n} = total{rng.below(count)}(v{earlier})")
    sample.truth.push(sample.truth[0])
  }

  sample.model.add_formula("slip", "total{count - 1}(v0 * 1 [time])")
  sample.wrong_formulas.push(:formula("slip"))
  sample
}

// Each formula multiplies or divides two of the 12 variables before it. Only the last 40 add a
// second term, so every contradiction runs through much of the model. A slip swaps * and /.
fn checked_at_the_end(count: Size, slip_count: Size) -> Sample {
  var rng = random.new(5)
  var sample = declared_sample(edit rng)
  slips = List.filled_by(slip_count, at => declared_count + (at + 1) * count / (2 * slip_count))
  for n in declared_count..declared_count + count {
    picks = List.filled_by(3, _ => n - 1 - rng.below(declared_count))
    (a, b, c) = (sample.truth[picks[0]], sample.truth[picks[1]], sample.truth[picks[2]])
    is_product = rng.below(2) == 0
    dimension = if is_product { a.times(b) } else { a.per(b) }
    operator = if is_product == slips.has(n) { "/" } else { "*" }
    is_checked = n >= declared_count + count - 40
    extra = if is_checked { " + 3 [{dimension.per(c)}] * v{picks[2]}" } else { "" }
    sample.model.add_formula("f{n}", "v{n} = v{picks[0]} {operator} v{picks[1]}{extra}")
    sample.truth.push(dimension)
    if slips.has(n) { sample.wrong_formulas.push(:formula("f{n}")) }
  }

  sample
}

// Three balances grow by one rate, month by month, and each ends in the wrong dimension. Any
// formula of each would explain that.
fn three_chains(count: Size) -> Sample {
  var sample = Sample { model: Model(["money", "time"]), truth: [] }
  sample.model.declare("rate", "1")
  for chain in ["a", "b", "c"] {
    sample.model.declare("{chain}0", "money")
    sample.model.declare("{chain}{count / 3}", "time")
    for n in 1..=count / 3 {
      add_assignment(edit sample.model, "{chain}{n} = {chain}{n - 1} * (1 + rate)")
    }

    sample.wrong_formulas.push(:formula("{chain}{count / 3}"))
  }

  sample
}

// Gives every variable a value, which should change no answer.
fn with_values(take original: Sample) -> Sample {
  var sample = original
  for n in 0..sample.truth.size {
    sample.model.add_formula("value{n}", "v{n} = {n} / 100 + 2^0.5")
  }

  sample
}

// The slips are an explanation, so the best ones are no larger. If they're no smaller either, the
// slips are among them, and every likely dimension is the true one.
fn run_diagnosis(title: Str, sample: Sample) {
  diagnosis = timed("diagnosis of {title}", () => diagnose(sample.model))
  slips = sample.wrong_formulas
  size = diagnosis.explanations.first()?.changes.size
  if slips.size <= 3 and not (size is some(found) and found <= slips.size) {
    fail WrongAnswer { title, reason: "the slips are a better explanation" }
  }

  if size == slips.size {
    if not slips.all(source => diagnosis.involved.has(source)) {
      fail WrongAnswer { title, reason: "the slips aren't among the best explanations" }
    }

    for n, expected in sample.truth {
      if diagnosis.likely.get("v{n}") is some(found) and found != expected {
        fail WrongAnswer { title, reason: "v{n} isn't {found}" }
      }
    }
  }
}

fn run(title: Str, sample: Sample) {
  report = timed(title, () => infer(sample.model))
  for n, expected in sample.truth {
    found = report.dimension_of("v{n}")
    if found != expected and (found is not none or sample.wrong_formulas.is_empty()) {
      fail WrongAnswer { title, reason: "v{n} should be {expected}" }
    }
  }

  if not report.conflicts.all(
    conflict => conflict.places.any(place => sample.wrong_formulas.has(place.source))
  ) {
    fail WrongAnswer { title, reason: "a conflict lists only sound formulas" }
  }

  if not sample.wrong_formulas.all(source => report.set_aside.has(source)) {
    fail WrongAnswer { title, reason: "a wrong formula was believed" }
  }

  if report.set_aside.any(source => source is :helper(_)) {
    fail WrongAnswer { title, reason: "a sound helper was set aside" }
  }
}

fn main() {
  count = Size(Env.args().first()?.to_int() else 200)
  run("spreadsheet", spreadsheet(count, count, none))
  run("deep spreadsheet", spreadsheet(count, 12, none))
  run("spreadsheet with values", with_values(spreadsheet(count, count, none)))
  run("one mistake", spreadsheet(count, count, count))
  run("five mistakes", spreadsheet(count, count, count / 5))
  run("all mistakes", spreadsheet(count, count, 1))
  run("pairwise sums", pairwise_sums(count))
  run("nested helpers", nested_helpers(count))
  run("simultaneous", simultaneous(count))
  run_diagnosis("three mistakes", spreadsheet(count, count, count / 3))
  run_diagnosis("three mistakes with values", with_values(spreadsheet(count, count, count / 3)))
  run_diagnosis("three deep mistakes", spreadsheet(count, 12, count / 3))
  run_diagnosis("all mistakes", spreadsheet(count, count, 1))
  run_diagnosis("three slips found at the end", checked_at_the_end(count, 3))
  run_diagnosis("six slips found at the end", checked_at_the_end(count, 6))
  run_diagnosis("three chains", three_chains(count))
  run_diagnosis("nested helpers", nested_helpers(count))
}
