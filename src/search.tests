import random
import ./elimination { eliminate_all }
import ./vector { Vector }
import ./vectors { positions, sparse }

const statement_count = 7

// Each equation has two base dimensions and then four unknowns. Most factors are 0.
fn random_equations(edit rng: random.Rng, count: Size) -> List<Vector> {
  List.filled_by(count, _ => sparse(List.filled_by(6, _ => {
    if rng.below(3) == 0 { [1, -1, 1, -2][rng.below(4)] } else { 0 }
  })))
}

// An equation may go with no statement, or with several, as a call of a helper does.
fn random_candidates(edit rng: random.Rng, equation_count: Size) -> Map<Size, Candidate> {
  var candidates = Map.of(positions(statement_count), statement => {
    (
      statement,
      Candidate { equations: Set(), alone: Best.just(statement, statement < 2, statement > 5) },
    )
  })

  for position in 0..equation_count {
    for _ in 0..[1, 1, 1, 1, 1, 2, 2, 0][rng.below(8)] {
      candidates[rng.below(statement_count)].equations.add(position)
    }
  }

  candidates
}

test "the search finds what trying every set of statements does" (seed: u64) {
  var rng = random.new(seed)
  is_large = each(false, true)
  var equations = random_equations(edit rng, if is_large { 24 } else { 2 + rng.below(10) })
  candidates = random_candidates(edit rng, equations.size)

  // So many equations would contradict nearly everywhere, so only those of three statements may.
  for position, edit equation in equations {
    if is_large and not [1, 3, 6].any(wrong => candidates[wrong].equations.has(position)) {
      equation.retain(entry => entry.index >= 2)
    }
  }

  var expected: Best? = none
  for mask in 0..1 << statement_count {
    var best = Best.nothing(), gone = Set<Size>()
    for statement, candidate in candidates {
      if ((mask >> statement) & 1) == 0 { continue }
      best = best.together_with(candidate.alone)
      gone.add_all(candidate.equations)
    }

    kept = positions(equations.size).filter(at => not gone.has(at)).map(at => equations[at])
    if not eliminate_all(kept, 2).has_contradiction() { keep_best(edit expected, best) }
  }

  for most in [0, 1, 2, 3, 4, Size.largest()] {
    found = best_explanations(eliminate_all(equations, 2).dependencies, candidates, most)
    expect found == if expected is some(best) and best.size <= most { expected } else { none }
  }
}
