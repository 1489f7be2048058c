// Finds the fewest statements to leave out so that no contradiction is left.
//
// Nothing is solved again here. The dependencies that elimination leaves span every way to cancel
// all the unknowns, and leaving out a statement keeps the ways that don't use its equations. Every
// explanation has a statement of each contradiction, so the search tries those of the shortest.
// Where many of them would do equally well, stand_ins.stet saves trying every combination.

part stand_ins

import graph { UnionFind }
import ./best { Best, keep_best }
import ./elimination { Row }
import ./omission { Omission, corrected }
import ./vector { unit }

// A statement that may be left out, with the equations that would go, and its rank if that's
// enough.
pub data Candidate { equations: Set<Size>, alone: Best }

// Returns none if more than `most` of the candidates would have to go. `least_saving` only changes
// how long that takes.
pub fn best_explanations(
  dependencies: [Row],
  candidates: Map<Size, Candidate>,
  most: Size,
  least_saving: Size = 32,
) -> Best? {
  var search = Search { candidates, least_saving }
  for statement, candidate in candidates {
    for position in candidate.equations {
      search.owners.get_or_insert(position, []).push(statement)
    }
  }

  open = Set.of(candidates.keys())
  var links = dependencies.map(row => search.link(row))
  if fewest_needed(links, open) < most {
    for link in search.separate_contradictions(links, most) { links.push_unique(link) }
  }

  search.best(links, open, min(most, open.size), :all)
}

type Search {
  candidates: Map<Size, Candidate>,

  // The candidates that would take each equation with them.
  owners: Map<Size, List<Size>> = Map(),

  // Stand-ins cost a few searches of their own, so they're used only to save this many steps.
  least_saving: Size,
}

// A dependency, with the candidates that it uses. Most are shared by every step of the search.
data Dependency { row: Row, statements: List<Size> }

type Link = Frozen<Dependency>

fn Search.link(self, take row: Row) -> Link {
  var statements = Set<Size>()
  for weight in row.weights {
    if @owners.get(weight.index) is some(owners) { statements.extend(owners) }
  }

  Frozen.of(Dependency { row, statements: statements.into_list() })
}

// Contradictions with no statement in common. Elimination may have led each through something that
// they share and don't need, which would hide how many there are. So each drops the statements that
// it can do without, given the dependencies among its own.
fn Search.separate_contradictions(self, links: [Link], most: Size) -> List<Link> {
  var found = List<Link>(), left = copy links
  while found.size <= most and shortest_link(left) is some(shortest) {
    needed = Set.of(shortest.statements)
    var inside = left.filter(link => link.statements.all(each => needed.has(each)))
    for statement in shortest.statements {
      if not is_cure(inside, @candidates[statement].equations) {
        inside = @without(inside, [statement])
      }
    }

    bare = shortest_link(inside) else panic("no statement that's needed was left out")
    found.push(bare)
    if bare.statements.is_empty() { break }
    left = @without(left, bare.statements)
  }

  found
}

fn shortest_link(links: [Link]) -> Link? {
  links.filter(link => link.row.is_contradiction()).min_by(link => link.statements.size)
}

// All of the best explanations, or just enough to show that there's one of their size.
type Wanted = all | any_one

// Only the `open` statements may be left out.
fn Search.best(self, links: [Link], open: Set<Size>, most: Size, wanted: Wanted) -> Best? {
  if not links.any(link => link.row.is_contradiction()) { return Best.nothing() }
  if most == 1 { return @any_of(@cures(links, open)) }

  // If a group has no explanation, the work on earlier ones is wasted. So small ones go first.
  groups = independent_groups(links, open).sorted_by(group => group.size)
  floors = groups.map(group => fewest_needed(group, open))
  var spare = most - floors.sum(), found = Best.nothing()
  for at, group in groups {
    // allow(may-not-terminate): `branch` calls back with a smaller `most`.
    best = try @smallest(group, open, floors[at], floors[at] + spare, wanted)
    spare -= best.size - floors[at]
    found = found.together_with(best)
  }

  found
}

fn Search.smallest(
  self,
  group: [Link],
  open: Set<Size>,
  fewest: Size,
  most: Int,
  wanted: Wanted,
) -> Best? {
  for size in fewest..=most {
    found = if size == 1 {
      @any_of(@cures(group, open))
    } else {
      @branch(group, open, size, wanted)
    }

    if found is not none { return found }
  }

  none
}

// Leaves out each statement of a contradiction in turn. Once one has been tried it's kept, so that
// no explanation is found twice. No explanation may be smaller than `size`.
fn Search.branch(self, group: [Link], open: Set<Size>, size: Size, wanted: Wanted) -> Best? {
  var found: Best? = none, rest = copy open
  sample = if size == 2 { few_contradictions(group) } else { none }
  for alike in lookalikes(group, open, size) {
    // If it isn't enough to leave out all of these for the price of one, then none of them will do.
    if alike.size > 1 {
      beyond = rest.difference(Set.of(alike))
      others = @best_without(alike, group, sample, beyond, size - 1, :any_one) else {
        rest = beyond
        continue
      }

      if @completed(others.first[0].statements, group, rest) is some(one) {
        if wanted == :any_one { return @one_from_each(one.map(statement => [statement])) }
        if @best_by_stand_ins(one, group, rest) is some(remaining) {
          keep_best(edit found, remaining)
          return found
        }
      }
    }

    for statement in alike {
      rest.swap_remove(statement)
      others = @best_without([statement], group, sample, rest, size - 1, wanted) else continue
      keep_best(edit found, others.together_with(@candidates[statement].alone))
      if wanted == :any_one { return found }
    }
  }

  found
}

// The open statements of the shortest contradiction, in sets that are in just the same
// contradictions, as the links of a chain are. The most used go first, since keeping those may
// split the group.
fn lookalikes(group: [Link], open: Set<Size>, size: Size) -> List<List<Size>> {
  statements = statements_to_try(group, open)

  // With `size` separate contradictions, an explanation has just one statement of each. Telling
  // those apart by the other contradictions that happen to run through them would only be slower.
  if fewest_needed(group, open) == size { return [statements] }
  var uses = Map<Size, Int>(), places = Map.of(statements, each => (each, List<Size>()))
  for at, link in group {
    for statement in link.statements {
      uses.increment(statement)
      if link.row.is_contradiction() and edit places.get(statement) is some(own) { own.push(at) }
    }
  }

  var sets = Map<List<Size>, List<Size>>()
  for statement in statements.sorted_by(each => -uses[each]) {
    sets.get_or_insert(places[statement], []).push(statement)
  }

  sets.values()
}

// Explains what's left of the group without these statements. The sample is tried first, if
// there is one.
fn Search.best_without(
  self,
  statements: [Size],
  group: [Link],
  sample: List<Link>?,
  open: Set<Size>,
  most: Size,
  wanted: Wanted,
) -> Best? {
  if sample is some(few) and @best(@without(few, statements), open, most, :any_one) is none {
    return none
  }

  @best(@without(group, statements), open, most, wanted)
}

// Adds one statement that makes an explanation of these, which aren't one yet.
fn Search.completed(self, statements: [Size], group: [Link], open: Set<Size>) -> List<Size>? {
  cures = @cures(@without(group, statements), open)
  if cures.is_empty() { return none }

  // Any would do, but it's best not to take the same one from each of several similar chains.
  // Together those may free a variable that the chains share, which would hide their stand-ins.
  statements + [cures[statements.size % cures.size]]
}

const sample_size = 6

// Most of the time goes on the last two statements, and a few contradictions rule out most pairs.
// Returns none if the group is too small for that to save time.
fn few_contradictions(group: [Link]) -> List<Link>? {
  if group.size <= 2 * sample_size { return none }
  all = group.filter(link => link.row.is_contradiction())
  count = min(sample_size, all.size)
  List.filled_by(count, at => all[at * all.size / count])
}

// The statements that are explanations by themselves.
fn Search.cures(self, links: [Link], open: Set<Size>) -> List<Size> {
  statements_to_try(links, open).filter(each => is_cure(links, @candidates[each].equations))
}

fn Search.any_of(self, statements: [Size]) -> Best? {
  var found: Best? = none
  for statement in statements { keep_best(edit found, @candidates[statement].alone) }
  found
}

// Every way to take one statement from each of the choices, which have none in common.
fn Search.one_from_each(self, choices: [List<Size>]) -> Best {
  var joined = Best.nothing()
  for choice in choices {
    joined = joined.together_with(@any_of(choice) else panic("a choice is never empty"))
  }

  joined
}

// The dependencies that are left once some statements are. Short ones are spent first, to keep the
// others short.
fn Search.without(self, links: [Link], statements: [Size]) -> List<Link> {
  (gone, equations) = (Set.of(statements), @equations_of(statements))
  var left = List<Link>(), using = List<Link>(), omission = Omission(equations)
  for link in links {
    if link.statements.any(each => gone.has(each)) { using.push(link) } else { left.push(link) }
  }

  for link in using.sorted_by(link => link.row.weights.size) {
    row = omission.rewrite(link.row) else continue
    left.push(@link(row))
  }

  left
}

fn Search.equations_of(self, statements: [Size]) -> Set<Size> {
  var equations = Set<Size>()
  for statement in statements { equations.add_all(@candidates[statement].equations) }
  equations
}

// Whether leaving out these equations leaves no contradiction.
fn is_cure(links: [Link], equations: Set<Size>) -> Bool {
  var omission = Omission(equations)
  not links.any(link => omission.skim(link.row) is some(row) and row.is_contradiction())
}

// The open statements of the contradiction that has the fewest.
fn statements_to_try(links: [Link], open: Set<Size>) -> List<Size> {
  contradictions(links, open).min_by(statements => statements.size)
    else panic("the search stops once there's no contradiction")
}

fn contradictions(links: [Link], open: Set<Size>) -> List<List<Size>> {
  links
    .filter(link => link.row.is_contradiction())
    .map(link => link.statements.filter(statement => open.has(statement)))
}

// Contradictions with no statement in common each need one of their own.
fn fewest_needed(links: [Link], open: Set<Size>) -> Size {
  var count: Size = 0, used = Set<Size>()
  for statements in contradictions(links, open).sorted_by(statements => statements.size) {
    if statements.any(statement => used.has(statement)) { continue }
    used.extend(statements)
    count += 1
  }

  count
}

// Splits the dependencies into groups that share no open statement, and so can be explained
// separately. It drops the groups that have no contradiction.
fn independent_groups(links: [Link], open: Set<Size>) -> List<List<Link>> {
  // The links come first in this numbering, and then the statements.
  var sets = UnionFind.new(), groups = Map<Size, List<Link>>()
  for at, link in links {
    for statement in link.statements {
      if open.has(statement) { _ = sets.union(at, links.size + statement) }
    }
  }

  for at, link in links { groups.get_or_insert(sets.find(at), []).push(link) }
  groups.values().filter(group => group.any(link => link.row.is_contradiction()))
}
