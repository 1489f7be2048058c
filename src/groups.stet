// Finds a puzzle's smallest explanations by trying each size in turn. To save time, it splits the
// puzzle into groups that can be explained separately, and skips the sizes that are plainly too
// small.

import graph { UnionFind }
import ./best { Best }
import ./puzzle { Dependency, Puzzle }

// Returns none if more than `most` statements would have to go. `of_size` is asked for a group's
// explanations of two statements or more, and only once it's known to have no smaller one.
pub fn smallest(puzzle: Puzzle, most: Size, of_size: fn(Puzzle, Size) -> Best?) -> Best? {
  if not puzzle.has_contradiction() { return Best.nothing() }
  if most == 1 { return puzzle.any_of(puzzle.cures()) }

  // If a group has no explanation, the work on earlier ones is wasted. So small ones go first.
  groups = independent_groups(puzzle).sorted_by(group => group.dependencies.size)
  floors = groups.map(group => fewest_needed(group))
  var spare = most - floors.sum(), found = Best.nothing()
  for at, group in groups {
    var best: Best? = none
    for size in floors[at]..=floors[at] + spare {
      best = if size == 1 { group.any_of(group.cures()) } else { of_size(group, size) }
      if best is not none { break }
    }

    own = try best
    spare -= own.size - floors[at]
    found = found.together_with(own)
  }

  found
}

// Splits the dependencies into groups that share no open statement, and so can be explained
// separately. It drops the groups that have no contradiction.
fn independent_groups(puzzle: Puzzle) -> List<Puzzle> {
  // The dependencies come first in this numbering, and then the statements.
  var sets = UnionFind.new(), groups = Map<Size, List<Frozen<Dependency>>>()
  for at, dependency in puzzle.dependencies {
    for statement in dependency.statements {
      if puzzle.is_open(statement) { _ = sets.union(at, puzzle.dependencies.size + statement) }
    }
  }

  for at, dependency in puzzle.dependencies {
    groups.get_or_insert(sets.find(at), []).push(dependency)
  }

  var contradictory = List<Puzzle>()
  for dependencies in groups.values() {
    group = puzzle.with_dependencies(dependencies)
    if group.has_contradiction() { contradictory.push(group) }
  }

  contradictory
}

// Contradictions with no statement in common each need one of their own.
pub fn fewest_needed(puzzle: Puzzle) -> Size {
  var count: Size = 0, used = Set<Size>()
  for statements in puzzle.contradictions().sorted_by(statements => statements.size) {
    if statements.any(statement => used.has(statement)) { continue }
    used.extend(statements)
    count += 1
  }

  count
}

// Adds contradictions with no statement in common, for `fewest_needed` to count. They follow from
// the other dependencies, and so change no explanation.
//
// Elimination may have led each through something that they share and don't need, which would hide
// how many there are. So each drops the statements that it can do without, given the dependencies
// among its own.
pub fn add_separate_contradictions(edit puzzle: Puzzle, most: Size) {
  if fewest_needed(puzzle) >= most { return }
  var left = copy puzzle
  for _ in 0..=most {
    shortest = with_fewest_statements(left) else return
    needed = Set.of(shortest.statements)
    var inside = left.with_dependencies(
      left.dependencies.filter(each => each.statements.all(statement => needed.has(statement)))
    )

    for statement in shortest.statements {
      if not inside.is_cure(statement) { inside = inside.without([statement]) }
    }

    bare = with_fewest_statements(inside) else panic("no statement that's needed was left out")
    puzzle.dependencies.push_unique(bare)
    if bare.statements.is_empty() { return }
    left = left.without(bare.statements)
  }
}

// The contradiction with the fewest statements.
fn with_fewest_statements(puzzle: Puzzle) -> Frozen<Dependency>? {
  contradictions = puzzle.dependencies.filter(each => each.row.is_contradiction())
  contradictions.min_by(each => each.statements.size)
}
