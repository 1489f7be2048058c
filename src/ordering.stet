// Chooses the order in which to eliminate equations. Any order gives the same dimensions. But a row
// records every equation that it was made from, so reaching an unknown the long way round costs
// time and memory, and makes for long conflicts.

import ./vector { Vector }

// Sorts the `chosen` positions by the rounds of a breadth-first search. An equation's round comes
// once it has at most one unknown that earlier rounds haven't reached. Those of one round keep
// their order, so the declarations stay first.
pub fn nearest_first(equations: [Vector], chosen: [Size], base_count: Size) -> List<Size> {
  claim every position: Size { result.has(position) == chosen.has(position) }

  var waiting_for = Map<Size, List<Size>>(), unreached_counts = Map<Size, Int>()
  for position in chosen {
    unknowns = equations[position].map(entry => entry.index).filter(index => index >= base_count)
    for unknown in unknowns { waiting_for.get_or_insert(unknown, []).push(position) }
    unreached_counts[position] = unknowns.size
  }

  var ready = chosen.filter(position => unreached_counts[position] <= 1)
  var rounds = Map<Size, Int>(), round = 0
  for start in chosen {
    while not rounds.has(start) {
      // Where the search runs out, it starts again from the first equation that it hasn't met.
      current = if ready.is_empty() { [start] } else { replace(edit ready, []) }
      for position in current { rounds[position] = round }
      for entry in current.flat_map(position => equations[position]) {
        waiting = waiting_for.swap_remove(entry.index) else continue
        for position in waiting {
          unreached_counts[position] -= 1
          if unreached_counts[position] == 1 and not rounds.has(position) { ready.push(position) }
        }
      }

      round += 1
    }
  }

  chosen.sorted_by(position => rounds[position])
}
