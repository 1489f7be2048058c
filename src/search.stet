// Finds the fewest statements to leave out so that no contradiction is left.
//
// Nothing is solved again here. The dependencies that elimination leaves span every way to cancel
// all the unknowns, and leaving out a statement keeps the ways that don't use its equations. Every
// explanation has a statement of each contradiction, so the search tries those of the shortest.

import graph { UnionFind }
import ./best { Best, keep_best }
import ./elimination { Row }
import ./vector { factor_at }

// A statement that may be left out, with the equations that would go, and its rank if that's
// enough.
pub data Candidate { equations: Set<Size>, alone: Best }

// Returns none if more than `most` of the candidates would have to go.
pub fn best_explanations(
  dependencies: [Row],
  candidates: Map<Size, Candidate>,
  most: Size,
) -> Best? {
  var search = Search { candidates }
  for statement, candidate in candidates {
    for position in candidate.equations {
      search.owners.get_or_insert(position, []).push(statement)
    }
  }

  open = Set.of(candidates.keys())
  search.best(dependencies.map(row => search.link(row)), open, min(most, open.size))
}

type Search {
  candidates: Map<Size, Candidate>,

  // The candidates that would take each equation with them.
  owners: Map<Size, List<Size>> = Map(),
}

// A dependency, with the candidates that it uses. Most are shared by every step of the search.
data Dependency { row: Row, statements: List<Size> }

type Link = Frozen<Dependency>

fn Search.link(self, take row: Row) -> Link {
  var statements = Set<Size>()
  for weight in row.weights {
    if @owners.get(weight.index) is some(owners) { statements.extend(owners) }
  }

  Frozen.of(Dependency { row, statements: statements.into_list() })
}

// Only the `open` statements may be left out.
fn Search.best(self, links: [Link], open: Set<Size>, most: Size) -> Best? {
  if not links.any(link => link.row.is_contradiction()) { return Best.nothing() }
  if most == 1 { return @cures(links, open) }
  groups = independent_groups(links, open)
  floors = groups.map(group => fewest_needed(group, open))
  var spare = most - floors.sum(), found = Best.nothing()
  for at, group in groups {
    // allow(may-not-terminate): `branch` calls back with a smaller `most`.
    best = try @smallest(group, open, floors[at], floors[at] + spare)
    spare -= best.size - floors[at]
    found = found.together_with(best)
  }

  found
}

fn Search.smallest(self, group: [Link], open: Set<Size>, fewest: Size, most: Int) -> Best? {
  for size in fewest..=most {
    found = if size == 1 { @cures(group, open) } else { @branch(group, open, size) }
    if found is not none { return found }
  }

  none
}

// Leaves out each statement of a contradiction in turn. Once one has been tried it's kept, so that
// no explanation is found twice. The most used go first, since keeping those may split the group.
fn Search.branch(self, group: [Link], open: Set<Size>, size: Size) -> Best? {
  var found: Best? = none, rest = copy open, uses = Map<Size, Int>()
  for link in group {
    for statement in link.statements { uses.increment(statement) }
  }

  sample = if size == 2 { few_contradictions(group) } else { none }
  for statement in shortest_contradiction(group, open).sorted_by(each => -uses[each]) {
    rest.swap_remove(statement)
    if sample is some(few) and @best(@without(few, statement), rest, 1) is none { continue }
    others = @best(@without(group, statement), rest, size - 1) else continue
    keep_best(edit found, others.together_with(@candidates[statement].alone))
  }

  found
}

const sample_size = 6

// Most of the time goes on the last two statements, and a few contradictions rule out most pairs.
// Returns none if the group is too small for that to save time.
fn few_contradictions(group: [Link]) -> List<Link>? {
  if group.size <= 2 * sample_size { return none }
  all = group.filter(link => link.row.is_contradiction())
  count = min(sample_size, all.size)
  List.filled_by(count, at => all[at * all.size / count])
}

// The explanations that have just one statement.
fn Search.cures(self, links: [Link], open: Set<Size>) -> Best? {
  var found: Best? = none
  for statement in shortest_contradiction(links, open) {
    candidate = @candidates[statement]
    if is_cure(links, candidate.equations) { keep_best(edit found, candidate.alone) }
  }

  found
}

// The dependencies that are left once a statement is. Short ones are spent first, to keep the
// others short.
fn Search.without(self, links: [Link], statement: Size) -> List<Link> {
  var left = links.filter(link => not link.statements.has(statement)), spent = List<Spent>()
  using = links.filter(link => link.statements.has(statement))
  for link in using.sorted_by(link => link.row.weights.size) {
    row = avoiding(link.row, @candidates[statement].equations, edit spent) else continue
    left.push(@link(row))
  }

  left
}

// Whether leaving out these equations leaves no contradiction. Their own weights are enough to
// tell.
fn is_cure(links: [Link], equations: Set<Size>) -> Bool {
  var spent = List<Spent>()
  for link in links {
    weights = link.row.weights.filter(weight => equations.has(weight.index))
    if avoiding(Row { terms: link.row.terms, weights }, equations, edit spent) is some(row)
        and row.is_contradiction() {
      return false
    }
  }

  true
}

// A row that's given up in order to cancel one equation from the others.
data Spent { row: Row, position: Size }

// Rewrites a row so that it has none of these equations, or else spends it and returns none.
fn avoiding(take original: Row, equations: Set<Size>, edit spent: List<Spent>) -> Row? {
  var row = original
  for earlier in spent {
    own = factor_at(row.weights, earlier.position) else continue
    others = factor_at(earlier.row.weights, earlier.position) else panic("it was spent on that")
    row = row.cancel(own, earlier.row, others)
  }

  position = row.weights.first_where(weight => equations.has(weight.index))?.index else return row
  spent.push(Spent { row, position })
  none
}

// The open statements of the contradiction that has the fewest.
fn shortest_contradiction(links: [Link], open: Set<Size>) -> List<Size> {
  contradictions(links, open).min_by(statements => statements.size)
    else panic("the search stops once there's no contradiction")
}

fn contradictions(links: [Link], open: Set<Size>) -> List<List<Size>> {
  links
    .filter(link => link.row.is_contradiction())
    .map(link => link.statements.filter(statement => open.has(statement)))
}

// Contradictions with no statement in common each need one of their own.
fn fewest_needed(links: [Link], open: Set<Size>) -> Size {
  var count: Size = 0, used = Set<Size>()
  for statements in contradictions(links, open).sorted_by(statements => statements.size) {
    if statements.any(statement => used.has(statement)) { continue }
    used.extend(statements)
    count += 1
  }

  count
}

// Splits the dependencies into groups that share no open statement, and so can be explained
// separately. It drops the groups that have no contradiction.
fn independent_groups(links: [Link], open: Set<Size>) -> List<List<Link>> {
  // The links come first in this numbering, and then the statements.
  var sets = UnionFind.new(), groups = Map<Size, List<Link>>()
  for at, link in links {
    for statement in link.statements {
      if open.has(statement) { _ = sets.union(at, links.size + statement) }
    }
  }

  for at, link in links { groups.get_or_insert(sets.find(at), []).push(link) }
  groups.values().filter(group => group.any(link => link.row.is_contradiction()))
}
