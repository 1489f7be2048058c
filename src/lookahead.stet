// Saves the search time, by finding cheaply that some statements are in no explanation.
//
// It has two ways. Statements that are in just the same contradictions, as the formulas of a chain
// are, can be ruled out together. And a sample of the contradictions rules out most pairs.

import ./best { Best }
import ./groups { fewest_needed, smallest }
import ./puzzle { Dependency, Puzzle }

// For one group, which has no explanation of fewer than `size` statements.
pub type Lookahead {
  // The group's `statements_to_try`, with those that are alike next to one another.
  pub readonly statements: List<Size>,

  // Each set of two or more that are alike, under the first of them.
  sets: Map<Size, List<Size>>,
  sample: List<Frozen<Dependency>>?,
  size: Size,
}

pub fn Lookahead.new(group: Puzzle, size: Size) -> Lookahead {
  sets = lookalikes(group, size)
  Lookahead {
    statements: sets.flat_map(alike => alike),
    sets: Map.of(sets.filter(alike => alike.size > 1), alike => (alike[0], alike)),
    sample: if size == 2 { few_contradictions(group) } else { none },
    size,
  }
}

// Call this before trying each statement. It closes what it finds to be in no explanation of
// `rest`, and returns an explanation if it comes across one.
pub fn Lookahead.check(self, statement: Size, edit rest: Puzzle) -> List<Size>? {
  if not rest.is_open(statement) { return none }

  // If it isn't enough to leave out a whole set for the price of one, then none of it will do.
  if @sets.get(statement) is some(alike) {
    others = @explain_without(alike, rest) else {
      rest.close(alike)
      return none
    }

    if completed(others.first[0].statements, rest) is some(one) { return one }
  }

  if @sample_rules_out([statement], rest) { rest.close([statement]) }
  none
}

fn Lookahead.explain_without(self, statements: [Size], rest: Puzzle) -> Best? {
  if @sample_rules_out(statements, rest) { return none }
  any_smallest(rest.without(statements), @size - 1)
}

fn Lookahead.sample_rules_out(self, statements: [Size], rest: Puzzle) -> Bool {
  @sample is some(few)
    and any_smallest(rest.with_dependencies(few).without(statements), @size - 1) is none
}

// Some of the smallest explanations, which needn't be the best. It stops as soon as it has one.
fn any_smallest(puzzle: Puzzle, most: Size) -> Best? {
  // allow(may-not-terminate): it's called back with a smaller `most`.
  smallest(puzzle, most, (group, size) => any_of_size(group, size))
}

fn any_of_size(group: Puzzle, size: Size) -> Best? {
  var rest = copy group
  lookahead = Lookahead(group, size)
  for statement in lookahead.statements {
    if lookahead.check(statement, edit rest) is some(one) {
      return rest.one_from_each(one.map(each => [each]))
    }

    if not rest.is_open(statement) { continue }
    if any_smallest(rest.without([statement]), size - 1) is some(others) {
      return others.together_with(rest.alone(statement))
    }

    rest.close([statement])
  }

  none
}

// The statements to try, in sets that are in just the same contradictions. The most used go first,
// since closing those may split the group.
fn lookalikes(group: Puzzle, size: Size) -> List<List<Size>> {
  statements = group.statements_to_try()

  // With `size` separate contradictions, an explanation has just one statement of each. Telling
  // those apart by the other contradictions that happen to run through them would only be slower.
  if fewest_needed(group) == size { return [statements] }
  var uses = Map<Size, Int>(), found_in = Map.of(statements, each => (each, List<Size>()))
  for at, dependency in group.dependencies {
    for statement in dependency.statements {
      uses.increment(statement)
      if dependency.row.is_contradiction() and edit found_in.get(statement) is some(own) {
        own.push(at)
      }
    }
  }

  var sets = Map<List<Size>, List<Size>>()
  for statement in statements.sorted_by(each => -uses[each]) {
    sets.get_or_insert(found_in[statement], []).push(statement)
  }

  sets.values()
}

// Adds one statement that makes an explanation of these, which aren't one yet.
fn completed(statements: [Size], group: Puzzle) -> List<Size>? {
  cures = group.without(statements).cures()
  if cures.is_empty() { return none }

  // Any would do, but it's best not to take the same one from each of several similar chains.
  // Together those may free a variable that the chains share, which would hide their stand-ins.
  statements + [cures[statements.size % cures.size]]
}

const sample_size = 6

// Most of the time goes on the last two statements, so only those get a sample. Returns none if the
// group is too small for one to save time.
fn few_contradictions(group: Puzzle) -> List<Frozen<Dependency>>? {
  if group.dependencies.size <= 2 * sample_size { return none }
  all = group.dependencies.filter(each => each.row.is_contradiction())
  count = min(sample_size, all.size)
  List.filled_by(count, at => all[at * all.size / count])
}
