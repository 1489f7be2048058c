// Short ways to write vectors and lists, for the tests that work on equations.

import big { Integer }
import ./vector { Entry, Vector }

pub fn sparse(factors: [Int]) -> Vector {
  var vector = Vector()
  for index, factor in factors {
    if factor != 0 {
      vector.push(Entry { index, factor: Integer.from_int(factor) })
    }
  }

  vector
}

pub fn numbers_below(count: Size) -> List<Size> { List.filled_by(count, n => n) }
