// Finds many explanations at once, from one of them.
//
// An explanation puts the contradictions down to a discrepancy in each of its statements. A
// statement's
// *stand-ins* are those where one would have just the same effect, as it would at any link of
// a chain. Effects add up, so any choice of one stand-in for each statement is an explanation too,
// whatever else the statements have in common.

part of search

// The best explanations of the group, given `one` of the smallest. Returns none if it has too few
// stand-ins to be worth using.
fn Search.best_by_stand_ins(self, one: [Size], group: [Link], open: Set<Size>) -> Best? {
  choices = @stand_ins(one, group, open).sorted_by(choice => choice.size)

  // Without them, it takes a step for each way to choose all but the last statement.
  var saving = 1
  for choice in choices[..choices.size - 1] {
    if saving < @least_saving { saving *= choice.size }
  }

  if saving < @least_saving { return none }

  // Any other explanation of this size misses one of the choices. Each is found once, under the
  // first that it misses.
  var found: Best? = @one_from_each(choices), search = copy self, links = copy group
  for choice in choices {
    // allow(may-not-terminate): it has fewer open statements.
    if search.best(links, open.difference(Set.of(choice)), one.size, :all) is some(others) {
      keep_best(edit found, others)
    }

    links.push(search.require_one_of(choice))
  }

  found
}

// Makes up a contradiction that any of these statements would remove, and no other.
fn Search.require_one_of(edit self, statements: [Size]) -> Link {
  // Counting down keeps clear of the real equations.
  position = Size.largest() - @owners.size
  @owners[position] = copy statements
  for statement in statements { @candidates[statement].equations.add(position) }
  @link(Row { terms: unit(0), weights: unit(position) })
}

// Each statement is among its own stand-ins. No two share one, or a smaller explanation would do.
fn Search.stand_ins(self, one: [Size], group: [Link], open: Set<Size>) -> List<List<Size>> {
  left_out = @equations_of(one)
  var omission = Omission(left_out)
  for link in group { _ = omission.skim(link.row) }
  var discrepancies = omission.discrepancies(), choices = List<List<Size>>()
  for statement in one {
    equations = @candidates[statement].equations
    own = discrepancies.filter(each => equations.has(each.weight.index))
    discrepancies.retain(each => not equations.has(each.weight.index))

    // These are the dependencies of a model that's wrong in just this one statement.
    alone = group.map(link => Frozen.of(Dependency {
      row: corrected(Row { terms: [], weights: link.row.weights }, own),
      statements: link.statements,
    }))

    choices.push(@cures(alone, open))
  }

  choices
}
