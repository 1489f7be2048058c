// The algebra of leaving out some equations, without solving anything again.
//
// The dependencies that elimination leaves span every way to cancel all the unknowns. Leaving out
// some equations keeps the ways that don't use them.

import ./elimination { Row }
import ./vector { Entry, factor_at }

// Some equations that are being left out. It's given each of the dependencies in turn.
pub type Omission { equations: read Set<Size>, spent: List<Spent> = [] }

// A row that's given up in order to cancel one equation, which has this weight, from the others.
data Spent { row: Row, weight: Entry }

pub fn Omission.new(equations: Set<Size>) -> Omission { Omission { equations } }

// Rewrites a row so that it has none of the equations, or else spends it and returns none.
pub fn Omission.rewrite(edit self, take original: Row) -> Row? {
  var row = original
  for earlier in @spent {
    row = row.cancel_equation(earlier.weight, earlier.row) else continue
  }

  weight = row.weights.first_where(each => @equations.has(each.index)) else return row
  @spent.push(Spent { weight: copy weight, row })
  none
}

// Like `rewrite`, but drops the weights of every other equation. That's quicker, and still tells
// whether the row is left as a contradiction.
pub fn Omission.skim(edit self, row: Row) -> Row? {
  weights = row.weights.filter(weight => @equations.has(weight.index))
  @rewrite(Row { terms: row.terms, weights })
}

// The dimension by which one equation is out. It's the amount's terms divided by the weight.
pub data Discrepancy { weight: Entry, amount: Row }

// Discrepancies in some of the equations, which account for every contradiction. The equations have
// to be an explanation's.
pub fn Omission.discrepancies(self) -> List<Discrepancy> {
  var found = List<Discrepancy>()

  // A row has none of the equations that earlier ones were spent on, so the last is solved first.
  for _, each in reverse @spent {
    (row, index) = (corrected(each.row, found), each.weight.index)
    factor = factor_at(row.weights, index) else panic("it was spent on that")
    found.push(Discrepancy {
      weight: Entry { index, factor },
      amount: Row { terms: row.terms, weights: [] },
    })
  }

  found
}

// The row as it would be if each of these discrepancies were taken off its equation. An amount has
// no weights, so the row still uses the equation.
pub fn corrected(take original: Row, discrepancies: [Discrepancy]) -> Row {
  var row = original
  for each in discrepancies {
    row = row.cancel_equation(each.weight, each.amount) else continue
  }

  row
}
