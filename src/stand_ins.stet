// Saves the search time, by finding many explanations at once from one of them.
//
// An explanation puts the contradictions down to a discrepancy in each of its statements. A
// statement's *stand-ins* are those where a discrepancy would have just the same effect, as it
// would in any formula of a chain. Effects add up, so any choice of one stand-in for each statement
// is an explanation too, whatever else the statements have in common.

part of search

// Stand-ins cost a few searches of their own. Using them always made one linked spreadsheet seven
// times slower, and waiting for a saving of 1,000 steps made some accounts 60% slower. Anything
// from 8 to 128 did about equally well, and this is in the middle.
const usual_least_saving = 32

// The best explanations of the group, given `one` of the smallest. Returns none if it has too few
// stand-ins to be worth using.
fn Search.best_by_stand_ins(self, one: [Size], group: Puzzle) -> Best? {
  choices = stand_ins(one, group).sorted_by(choice => choice.size)

  // Without them, it takes a step for each way to choose all but the last statement.
  var saving = 1
  for choice in choices[..choices.size - 1] {
    if saving < @least_saving { saving *= choice.size }
  }

  if saving < @least_saving { return none }

  // Any other explanation of this size misses one of the choices. Each is found once, under the
  // first that it misses.
  var found: Best? = group.one_from_each(choices), rest = copy group
  for choice in choices {
    var missing = copy rest
    missing.close(choice)
    if @best(missing, one.size) is some(others) { keep_best(edit found, others) }
    rest.require_one_of(choice)
  }

  found
}

// Each statement is among its own stand-ins. No two share one, or a smaller explanation would do.
fn stand_ins(one: [Size], group: Puzzle) -> List<List<Size>> {
  left_out = group.equations_of(one)
  var omission = Omission(left_out)
  for dependency in group.dependencies { _ = omission.skim(dependency.row) }
  var discrepancies = omission.discrepancies(), choices = List<List<Size>>()
  for statement in one {
    equations = group.equations_of([statement])
    own = discrepancies.filter(each => equations.has(each.weight.index))
    discrepancies.retain(each => not equations.has(each.weight.index))

    // These are the dependencies of a model that's wrong in just this one statement.
    alone = group.dependencies.map(each => Frozen.of(Dependency {
      row: corrected(Row { terms: [], weights: each.row.weights }, own),
      statements: each.statements,
    }))

    choices.push(group.with_dependencies(alone).cures())
  }

  choices
}
