import random
import ./elimination { eliminate }
import ./fixtures { numbers_below, sparse }

// The plain version tries every subset of the equations, as a bit mask. Each equation has two base
// dimensions and then four unknowns, and the first declares an unknown.
type Equation = List<Int>

fn rank(take matrix: List<List<Int>>) -> Int {
  var rows = matrix, count = 0
  while rows.pop() is some(pivot) {
    column = pivot.find_where(n => n != 0) else continue
    count += 1
    for edit row in rows {
      scaled = List.filled_by(row.size, i => row[i] * pivot[column] - pivot[i] * row[column])
      common = scaled.filter(n => n != 0).map(n => n.abs()).min() else 1
      row = if scaled.all(n => n % common == 0) { scaled.map(n => n / common) } else { scaled }
    }
  }

  count
}

fn members(mask: Int) -> List<Size> { numbers_below(8).filter(at => ((mask >> at) & 1) == 1) }

// A system has a solution exactly when its right-hand sides don't add to its rank.
fn is_solvable(equations: [Equation], mask: Int) -> Bool {
  chosen = members(mask).map(at => equations[at])
  rank(chosen) == rank(chosen.map(row => copy row[2..]))
}

fn without(mask: Int, at: Size) -> Int { mask & ~(1 << at) }

// Most factors are 0, as in a real model.
fn random_equations(seed: u64) -> List<Equation> {
  var rng = random.new(seed), equations: List<Equation> = [[-1, 0, 1, 0, 0, 0]]
  for _ in 0..1 + rng.below(6) {
    equations.push(List.filled_by(6, at => if rng.below(if at < 2 { 6 } else { 3 }) == 0 {
      [1, -1, 1, -2][rng.below(4)]
    } else {
      0
    }))
  }

  equations
}

// Trusts the declaration, and often a few more equations that can hold with it. Those may repeat
// what it says.
fn random_trusted(equations: [Equation], seed: u64) -> Int {
  var rng = random.new(seed +% 1), mask = 1
  for _ in 0..rng.below(4) {
    more = mask | (1 << rng.below(equations.size))
    if is_solvable(equations, more) { mask = more }
  }

  mask
}

fn dependencies_of(equations: [Equation], trusted: Int) -> List<Row> {
  order = numbers_below(equations.size).sorted_by(at => not members(trusted).has(at))
  eliminate(equations.map(row => sparse(row)), order, 2).dependencies
}

test "the disputed equations are those of all the minimal contradictions" (seed: u64) {
  equations = random_equations(seed)
  trusted = each(1, random_trusted(equations, seed))
  solvable = List.filled_by(1 << equations.size, mask => is_solvable(equations, mask))
  var expected = Set<Size>()
  for mask in 0..solvable.size {
    if (mask & trusted) != trusted { continue }
    blamed = members(mask & ~trusted)
    if not solvable[mask] and blamed.all(at => solvable[without(mask, at)]) {
      expected.extend(blamed)
    }
  }

  expect disputed_equations(dependencies_of(equations, trusted), Set.of(members(trusted)))
    == expected
}

test "each contradiction is real and minimal, and none is outside them all" (seed: u64) {
  equations = random_equations(seed)
  trusted = each(1, random_trusted(equations, seed))
  var outside = (1 << equations.size) - 1
  for contradiction in isolate(dependencies_of(equations, trusted), Set.of(members(trusted))) {
    mask = contradiction.weights.sum(weight => 1 << weight.index)
    expect not is_solvable(equations, mask)
    expect members(mask).all(at => is_solvable(equations, without(mask, at)))
    for suspect in contradiction.suspects { outside = without(outside, suspect) }
  }

  expect is_solvable(equations, outside) and (outside & trusted) == trusted
}

test "if one removal would mend everything, the suspects are all such removals" (seed: u64) {
  equations = random_equations(seed)
  trusted = each(1, random_trusted(equations, seed))
  everything = (1 << equations.size) - 1
  found = isolate(dependencies_of(equations, trusted), Set.of(members(trusted)))
  cures =
    members(everything & ~trusted).filter(at => is_solvable(equations, without(everything, at)))
  if is_solvable(equations, everything) {
    expect found.is_empty()
  } else if not cures.is_empty() {
    expect found.map(contradiction => contradiction.suspects) == [cures]
  }
}
