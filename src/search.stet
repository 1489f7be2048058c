// Finds the fewest statements to leave out so that no contradiction is left.
//
// Every explanation has a statement of each contradiction. So the search leaves out each statement
// of the shortest in turn, and explains what's left. `Search.best_of_size` does that, on the
// operations of puzzle.stet, and it's all that decides the answer. The rest only saves time:
// - groups.stet explains separate contradictions separately, and skips sizes that are too small.
// - lookahead.stet rules out statements before they're tried.
// - stand_ins.stet finds many explanations at once, where many statements would do equally well.

part stand_ins

import ./best { Best, keep_best }
import ./elimination { Row }
import ./groups { add_separate_contradictions, smallest }
import ./lookahead { Lookahead }
import ./omission { Omission, corrected }
import ./puzzle { Candidate, Dependency, Puzzle }

// Returns none if more than `most` of the candidates would have to go. `least_saving` only changes
// how long that takes.
pub fn best_explanations(
  dependencies: [Row],
  candidates: Map<Size, Candidate>,
  most: Size,
  least_saving: Size = usual_least_saving,
) -> Best? {
  var puzzle = Puzzle(dependencies, candidates)
  add_separate_contradictions(edit puzzle, most)
  Search { least_saving }.best(puzzle, min(most, candidates.size))
}

// Stand-ins are used only where they'd save this many steps.
type Search { least_saving: Size }

fn Search.best(self, puzzle: Puzzle, most: Size) -> Best? {
  // allow(may-not-terminate): it's called back with a smaller `most`, or fewer open statements.
  smallest(puzzle, most, (group, size) => @best_of_size(group, size))
}

// No explanation may be smaller than `size`. Once a statement's explanations have been found it's
// closed, so that none is found twice.
fn Search.best_of_size(self, group: Puzzle, size: Size) -> Best? {
  var found: Best? = none, rest = copy group
  lookahead = Lookahead(group, size)
  for statement in lookahead.statements {
    @take_shortcuts(lookahead, statement, edit rest, edit found)
    if not rest.is_open(statement) { continue }
    if @best(rest.without([statement]), size - 1) is some(others) {
      keep_best(edit found, others.together_with(rest.alone(statement)))
    }

    rest.close([statement])
  }

  found
}

// Closes statements early, having added any explanations of theirs to `found`. The answer would be
// the same if this did nothing.
fn Search.take_shortcuts(
  self,
  lookahead: Lookahead,
  statement: Size,
  edit rest: Puzzle,
  edit found: Best?,
) {
  one = lookahead.check(statement, edit rest) else return
  remaining = @best_by_stand_ins(one, rest) else return
  keep_best(edit found, remaining)
  rest.close_all()
}
