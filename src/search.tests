import random
import ./elimination { eliminate_all }
import ./vector { Vector }
import ./fixtures { numbers_below, sparse }

const statement_count = 7

// Each equation has two base dimensions and then four unknowns. Most factors are 0.
fn random_equations(edit rng: random.Rng, count: Size) -> List<Vector> {
  List.filled_by(count, _ => sparse(List.filled_by(6, _ => {
    if rng.below(3) == 0 { [1, -1, 1, -2][rng.below(4)] } else { 0 }
  })))
}

// An equation may go with no statement, or with several, as a call of a helper does.
fn random_candidates(edit rng: random.Rng, equation_count: Size) -> Map<Size, Candidate> {
  var candidates = Map.of(numbers_below(statement_count), statement => {
    (
      statement,
      Candidate { equations: Set(), alone: Best.just(statement, statement < 2, statement > 5) },
    )
  })

  for position in 0..equation_count {
    for _ in 0..[1, 1, 1, 1, 1, 2, 2, 0][rng.below(8)] {
      candidates[rng.below(statement_count)].equations.add(position)
    }
  }

  candidates
}

test "the search finds what trying every set of statements does" (seed: u64) {
  var rng = random.new(seed)
  is_large = each(false, true)
  var equations = random_equations(edit rng, if is_large { 24 } else { 2 + rng.below(10) })
  candidates = random_candidates(edit rng, equations.size)

  // So many equations would contradict nearly everywhere, so only those of three statements may.
  for position, edit equation in equations {
    if is_large and not [1, 3, 6].any(wrong => candidates[wrong].equations.has(position)) {
      equation.retain(entry => entry.index >= 2)
    }
  }

  expect_same_as_every_set(equations, candidates)
}

// A few chains, each from one dimension to another. A formula may also have a factor that the
// chains share, or a second equation that pins one down, and two chains may be tied together.
test "the search finds every explanation of chains that have something in common" (seed: u64) {
  var rng = random.new(seed), equations = List<Vector>(), candidates = Map<Size, Candidate>()
  (chain_count, length): (Size, Size) = each((2, 4), (3, 3), (4, 2))

  // The bases come first, then two shared factors, and then what each formula gives.
  width = 4 + chain_count * length
  for statement in 0..chain_count * length {
    var formula = List.filled(width, 0), other = List.filled(width, 0)
    if statement % length > 0 { formula[4 + statement - 1] = -1 }
    if statement % length < length - 1 {
      formula[4 + statement] = 1
    } else {
      formula[rng.below(2)] = 1
    }

    shared = 2 + rng.below(2)
    formula[shared] = [1, 1, 0, -2][rng.below(4)]
    match rng.below(8) {
      0..=3 => other[shared] = 1
      4 => for sign in [1, -1] { other[4 + rng.below(width - 4)] += sign }
      else => {}
    }

    candidates[statement] = Candidate {
      equations: Set.of([equations.size, equations.size + 1]),
      alone: Best.just(statement, statement < 2, statement >= 2 and rng.below(6) == 0),
    }

    equations.append([sparse(formula), sparse(other)])
  }

  expect_same_as_every_set(equations, candidates)
}

fn expect_same_as_every_set(equations: [Vector], candidates: Map<Size, Candidate>) {
  var expected: Best? = none
  for mask in 0..1 << candidates.size {
    var best = Best.nothing(), gone = Set<Size>()
    for statement, candidate in candidates {
      if ((mask >> statement) & 1) == 0 { continue }
      best = best.together_with(candidate.alone)
      gone.add_all(candidate.equations)
    }

    kept = numbers_below(equations.size).filter(at => not gone.has(at)).map(at => equations[at])
    if not eliminate_all(kept, 2).has_contradiction() { keep_best(edit expected, best) }
  }

  dependencies = eliminate_all(equations, 2).dependencies
  for most in [0, 1, 2, 3, 4, Size.largest()] {
    // Stand-ins are used always, and then never.
    for least_saving in [1, 1000] {
      found = best_explanations(dependencies, candidates, most, least_saving)
      expect found == if expected is some(best) and best.size <= most { expected } else { none }
    }
  }
}
