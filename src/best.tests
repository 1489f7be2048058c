import random

// The statements below 6 are declarations, and those from 24 on are helpers that are taken as true.
fn single(statement: Size) -> Best { Best.just(statement, statement < 6, statement >= 24) }

fn any_one_of(statements: [Size]) -> Best {
  var found: Best? = none
  for statement in statements { keep_best(edit found, single(statement)) }
  found else panic("there's a statement to choose")
}

fn statement_lists(best: Best) -> List<List<Size>> { best.first.map(each => each.statements) }

test "explanations with fewer declarations come first, and then they go by name" {
  expect statement_lists(any_one_of([9, 2, 7, 0])) == [[7], [9], [0], [2]]
  expect statement_lists(any_one_of([8, 1]).together_with(any_one_of([7, 3])))
    == [[7, 8], [1, 7], [3, 8], [1, 3]]
}

test "a helper that's taken as true loses a tie, but beats two statements" {
  expect any_one_of([24, 0, 25]) == single(0)
  var found: Best? = single(7).together_with(single(8))
  keep_best(edit found, single(24))
  keep_best(edit found, single(9).together_with(single(10)))
  expect found == single(24)
}

test "joining the first of each gives the first of all, and every statement" (seed: u64) {
  var rng = random.new(seed), statements = List<Size>.filled_by(30, statement => statement)
  rng.shuffle(edit statements)
  cut = 1 + rng.below(20)
  var found: Best? = none
  for a in statements[..cut] {
    for b in statements[cut..cut + 3] {
      for c in statements[cut + 3..] {
        keep_best(edit found, single(a).together_with(single(b)).together_with(single(c)))
      }
    }
  }

  pairs = any_one_of(statements[..cut]).together_with(any_one_of(statements[cut + 3..]))
  expect found == pairs.together_with(any_one_of(statements[cut..cut + 3]))
}

test "one more explanation is kept than is listed" {
  best = any_one_of(List<Size>.filled_by(24, statement => statement))
  expect best.first.size == 21 and best.involved.size == 24
}
