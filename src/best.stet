// The best explanations of some contradictions. There can be millions, so this spells out only the
// first few, and which statements the rest involve.
//
// Statements are numbered in order of their printed names.

pub const most_listed = 20

// One more than are listed, to tell whether there are more.
const most_kept = most_listed + 1

// One explanation. Its statements are in order, and its fields are in the order that it's ranked
// by.
pub data Ranked { declaration_count: Size, statements: List<Size> }

Ranked is Ordered

pub data Best {
  // How many statements each explanation has, and how many of those are helpers that the report
  // takes as true.
  size: Size,
  true_helper_count: Size,
  first: List<Ranked>,

  // Every statement of every explanation, whether or not it's among the first.
  involved: Set<Size>,
}

// Where there's no contradiction, the one best explanation is empty.
pub fn Best.nothing() -> Best {
  Best {
    size: 0,
    true_helper_count: 0,
    first: [Ranked { declaration_count: 0, statements: [] }],
    involved: Set(),
  }
}

pub fn Best.just(statement: Size, is_declaration: Bool, is_true_helper: Bool) -> Best {
  Best {
    size: 1,
    true_helper_count: if is_true_helper { 1 } else { 0 },
    first: [
      Ranked { declaration_count: if is_declaration { 1 } else { 0 }, statements: [statement] },
    ],
    involved: Set.of([statement]),
  }
}

// Joins each of these explanations with each of the other's, which have none of the same
// statements. Adding the same statements to two explanations doesn't change their order, so the
// first of the result are made from the first of each.
pub fn Best.together_with(take self, other: Best) -> Best {
  joined = @first.flat_map(own => other.first.map(others => Ranked {
    declaration_count: own.declaration_count + others.declaration_count,
    statements: (own.statements + others.statements).sorted(),
  }))

  Best {
    size: @size + other.size,
    true_helper_count: @true_helper_count + other.true_helper_count,
    first: first_of(joined),
    involved: @involved.union(other.involved),
  }
}

// Keeps the better of what's been found and what's offered, or both if they're as good. No
// explanation may be offered twice.
pub fn keep_best(edit found: Best?, take offered: Best) {
  if edit found is some(best) and best.cost() <= offered.cost() {
    if best.cost() == offered.cost() {
      best.first = first_of(best.first + offered.first)
      best.involved.add_all(offered.involved)
    }
  } else {
    found = offered
  }
}

fn Best.cost(self) -> (Size, Size) { (@size, @true_helper_count) }

fn first_of(take explanations: List<Ranked>) -> List<Ranked> {
  explanations.sort()
  explanations.truncate(most_kept)
  explanations
}
