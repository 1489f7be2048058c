// Finds which equations contradict one another, from the dependencies that elimination leaves.
//
// The `trusted` equations are taken as true, and never blamed. They have to be able to hold
// together, and to have been eliminated first.

import graph { UnionFind }
import ./elimination { Row }
import ./vector { Entry, Vector, combine, factor_at }

// Returns each equation that belongs to some minimal contradiction, given the trusted ones.
//
// There may be exponentially many of those, but they needn't be listed. Minimal dependent sets are
// the circuits of a matroid, and two elements share a circuit exactly when a chain of overlapping
// fundamental circuits joins them. The dependencies are such circuits, if each contradiction is
// taken to include one more element, the equation 0 = 1. So the answer is whatever is joined to
// that.
pub fn disputed_equations(dependencies: [Row], trusted: Set<Size>) -> Set<Size> {
  var groups = UnionFind.new()
  falsehood = 0
  for row in dependencies {
    members = untrusted(row, trusted)
    first = members.first() else continue
    anchor = if row.is_contradiction() { falsehood } else { first.index + 1 }
    for member in members { _ = groups.union(anchor, member.index + 1) }
  }

  var disputed = Set<Size>()
  for row in dependencies {
    for member in untrusted(row, trusted) {
      if groups.find(member.index + 1) == groups.find(falsehood) { disputed.add(member.index) }
    }
  }

  disputed
}

// The suspects are the equations whose removal would leave the fewest other contradictions.
pub data Contradiction { weights: Vector, suspects: List<Size> }

// Returns minimal contradictions, aiming at one for each mistake. It takes the shortest, removes
// one of its suspects so that the same mistake isn't reported again, and repeats until none is
// left.
pub fn isolate(dependencies: [Row], trusted: Set<Size>) -> List<Contradiction> {
  claim if result.is_empty() { dependencies.all(row => row.terms.is_empty()) }

  var rows = copy dependencies, found = List<Contradiction>()
  while shortest_contradiction(rows) is some(at) {
    invariant if found.is_empty() { rows == dependencies }
    decreases rows.size

    row = rows.remove(at)
    removals = untrusted(row, trusted).map(weight => removal(weight, row, rows))
    best = removals.min_by(each => (each.added_contradictions, each.rows_changed))
      else panic("the trusted equations can all hold")

    suspects = removals.filter(each => each.added_contradictions == best.added_contradictions)

    // This is a change of basis, so the other rows stay minimal.
    for edit other in rows {
      other = other.cancel_equation(best.weight, row) else continue
    }

    found.push(Contradiction {
      weights: row.weights,
      suspects: suspects.map(each => each.weight.index),
    })
  }

  found
}

fn untrusted(row: Row, trusted: Set<Size>) -> List<Entry> {
  row.weights.filter(weight => not trusted.has(weight.index))
}

fn shortest_contradiction(rows: [Row]) -> Size? {
  claim if result is none { rows.all(row => row.terms.is_empty()) }

  at = try rows.find_min_by(row => (not row.is_contradiction(), row.weights.size))
  if rows[at].is_contradiction() { at } else { none }
}

// What it would do to the other rows if one equation of a contradiction were removed.
data Removal { weight: Entry, added_contradictions: Int = 0, rows_changed: Int = 0 }

fn removal(weight: Entry, row: Row, others: [Row]) -> Removal {
  var outcome = Removal { weight }
  for other in others {
    own = factor_at(other.weights, weight.index) else continue
    outcome.rows_changed += 1
    if not other.is_contradiction() {
      outcome.added_contradictions += 1
    } else if combine(weight.factor, other.terms, own.neg(), row.terms).is_empty() {
      outcome.added_contradictions -= 1
    }
  }

  outcome
}
