// Finds many explanations at once, from one of them.
//
// An explanation puts the contradictions down to an error in each of its statements. A statement's
// *stand-ins* are those where an error would have just the same effect, as it would at any link of
// a chain. Effects add up, so any choice of one stand-in for each statement is an explanation too,
// whatever else the statements have in common.

part of search

// The best explanations of the group, given `one` of the smallest. Returns none if it has too few
// stand-ins to be worth using.
fn Search.best_by_stand_ins(self, one: [Size], group: [Link], open: Set<Size>) -> Best? {
  choices = @stand_ins(one, group, open).sorted_by(choice => choice.size)

  // Without them, it takes a step for each way to choose all but the last statement.
  var saving = 1
  for choice in choices[..choices.size - 1] {
    if saving < @least_saving { saving *= choice.size }
  }

  if saving < @least_saving { return none }

  // Any other explanation of this size misses one of the choices. Each is found once, under the
  // first that it misses.
  var found: Best? = @one_from_each(choices), search = copy self, links = copy group
  for choice in choices {
    // allow(may-not-terminate): it has fewer open statements.
    if search.best(links, open.difference(Set.of(choice)), one.size, :all) is some(others) {
      keep_best(edit found, others)
    }

    links.push(search.require_one_of(choice))
  }

  found
}

// Makes up a contradiction that any of these statements would remove, and no other.
fn Search.require_one_of(edit self, statements: [Size]) -> Link {
  // Counting down keeps clear of the real equations.
  position = Size.largest() - @owners.size
  @owners[position] = copy statements
  for statement in statements { @candidates[statement].equations.add(position) }
  @link(Row { terms: unit(0), weights: unit(position) })
}

// Each statement is among its own stand-ins. No two share one, or a smaller explanation would do.
fn Search.stand_ins(self, one: [Size], group: [Link], open: Set<Size>) -> List<List<Size>> {
  var errors = errors_in(@equations_of(one), group), choices = List<List<Size>>()
  for statement in one {
    equations = @candidates[statement].equations
    own = errors.filter(error => equations.has(error.position))
    errors.retain(error => not equations.has(error.position))

    // These are the dependencies of a model that's wrong in just this one statement.
    alone = group.map(link => Frozen.of(Dependency {
      row: shifted(Row { terms: [], weights: link.row.weights }, own),
      statements: link.statements,
    }))

    choices.push(@cures(alone, open))
  }

  choices
}

// An equation is out by `amount / weight`, which is a dimension.
data Error { position: Size, amount: Vector, weight: Integer }

// Errors in some of an explanation's equations, which account for every contradiction.
fn errors_in(equations: Set<Size>, links: [Link]) -> List<Error> {
  var spent = List<Spent>(), errors = List<Error>()
  for link in links {
    _ = avoiding(weighing_only(link.row, equations), equations, edit spent)
  }

  // A row has none of the equations that earlier ones were spent on, so the last is solved first.
  for _, each in reverse spent {
    row = shifted(each.row, errors)
    weight = factor_at(row.weights, each.position) else panic("it was spent on that")
    errors.push(Error { position: each.position, amount: row.terms, weight })
  }

  errors
}

// The row as it would be if each of these errors were taken off its equation.
fn shifted(take original: Row, errors: [Error]) -> Row {
  var row = original
  for error in errors {
    own = factor_at(row.weights, error.position) else continue
    row = row.cancel(own, Row { terms: error.amount, weights: [] }, error.weight)
  }

  row
}
