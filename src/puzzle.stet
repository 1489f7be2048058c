// What the search for explanations works on: a model's dependencies, and the statements that may
// still be left out to remove the contradictions among them.

import ./best { Best, keep_best }
import ./elimination { Row }
import ./omission { Omission }
import ./vector { unit }

// A statement that may be left out, with the equations that would go, and its rank if that's
// enough.
pub data Candidate { equations: Set<Size>, alone: Best }

// A row with no unknowns, and the candidates whose equations it uses.
pub data Dependency { row: Row, statements: List<Size> }

// Each step of the search has a puzzle of its own, so what they have in common is shared.
pub type Puzzle {
  pub dependencies: List<Frozen<Dependency>>,
  candidates: Frozen<Candidates>,

  // The candidates that may still be left out. The others are *closed*.
  open: Frozen<Set<Size>>,
}

type Candidates {
  by_number: Map<Size, Candidate>,

  // The candidates that would take each equation with them.
  owners: Map<Size, List<Size>>,
}

pub fn Puzzle.new(rows: [Row], candidates: Map<Size, Candidate>) -> Puzzle {
  var owners = Map<Size, List<Size>>()
  for statement, candidate in candidates {
    for position in candidate.equations { owners.get_or_insert(position, []).push(statement) }
  }

  var puzzle = Puzzle {
    dependencies: [],
    candidates: Frozen.of(Candidates { by_number: candidates, owners }),
    open: Frozen.of(Set.of(candidates.keys())),
  }

  puzzle.dependencies = rows.map(row => puzzle.dependency(row))
  puzzle
}

fn Puzzle.dependency(self, take row: Row) -> Frozen<Dependency> {
  var statements = Set<Size>()
  for weight in row.weights {
    if @candidates.owners.get(weight.index) is some(owners) { statements.extend(owners) }
  }

  Frozen.of(Dependency { row, statements: statements.into_list() })
}

pub fn Puzzle.with_dependencies(self, take dependencies: List<Frozen<Dependency>>) -> Puzzle {
  Puzzle { dependencies, candidates: @candidates, open: @open }
}

pub fn Puzzle.is_open(self, statement: Size) -> Bool { @open.has(statement) }

pub fn Puzzle.close(edit self, statements: [Size]) {
  @open.edit_value(open => for statement in statements { open.swap_remove(statement) })
}

pub fn Puzzle.close_all(edit self) { @open = Frozen.of(Set()) }

// Makes up a contradiction that any of these statements would remove, and no other.
pub fn Puzzle.require_one_of(edit self, statements: [Size]) {
  // Counting down keeps clear of the real equations.
  position = Size.largest() - @candidates.owners.size
  @candidates.edit_value(candidates => {
    candidates.owners[position] = copy statements
    for statement in statements { candidates.by_number[statement].equations.add(position) }
  })

  @dependencies.push(@dependency(Row { terms: unit(0), weights: unit(position) }))
}

// What's left once some statements are left out. Short dependencies are spent first, to keep the
// others short.
pub fn Puzzle.without(self, statements: [Size]) -> Puzzle {
  (gone, equations) = (Set.of(statements), @equations_of(statements))
  var left = List<Frozen<Dependency>>(), using = List<Frozen<Dependency>>()
  for dependency in @dependencies {
    is_using = dependency.statements.any(each => gone.has(each))
    if is_using { using.push(dependency) } else { left.push(dependency) }
  }

  var omission = Omission(equations)
  for dependency in using.sorted_by(each => each.row.weights.size) {
    row = omission.rewrite(dependency.row) else continue
    left.push(@dependency(row))
  }

  @with_dependencies(left)
}

pub fn Puzzle.equations_of(self, statements: [Size]) -> Set<Size> {
  var equations = Set<Size>()
  for statement in statements {
    equations.add_all(@candidates.by_number[statement].equations)
  }

  equations
}

pub fn Puzzle.has_contradiction(self) -> Bool {
  @dependencies.any(each => each.row.is_contradiction())
}

// The open statements of each contradiction.
pub fn Puzzle.contradictions(self) -> List<List<Size>> {
  @dependencies
    .filter(each => each.row.is_contradiction())
    .map(each => each.statements.filter(statement => @is_open(statement)))
}

// Every explanation has one of these, which are the open statements of the contradiction that has
// the fewest.
pub fn Puzzle.statements_to_try(self) -> List<Size> {
  @contradictions().min_by(statements => statements.size)
    else panic("the search stops once there's no contradiction")
}

// The open statements that are explanations by themselves.
pub fn Puzzle.cures(self) -> List<Size> { @statements_to_try().filter(each => @is_cure(each)) }

// Whether leaving out this statement leaves no contradiction.
pub fn Puzzle.is_cure(self, statement: Size) -> Bool {
  var omission = Omission(@candidates.by_number[statement].equations)
  not @dependencies.any(each => {
    if not each.statements.has(statement) { return each.row.is_contradiction() }
    omission.skim(each.row) is some(row) and row.is_contradiction()
  })
}

// The statement's rank, as an explanation by itself.
pub fn Puzzle.alone(self, statement: Size) -> read Best { @candidates.by_number[statement].alone }

// The best of these statements, each as an explanation by itself.
pub fn Puzzle.any_of(self, statements: [Size]) -> Best? {
  var found: Best? = none
  for statement in statements { keep_best(edit found, @alone(statement)) }
  found
}

// Every way to take one statement from each of the choices, which have none in common.
pub fn Puzzle.one_from_each(self, choices: [List<Size>]) -> Best {
  var joined = Best.nothing()
  for choice in choices {
    joined = joined.together_with(@any_of(choice) else panic("a choice is never empty"))
  }

  joined
}
