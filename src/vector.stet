// Sparse vectors of whole numbers. An equation is one, and says that its total is 0.

import big { Integer, Nat }
import ./fraction { divide_exactly }

pub data Entry { index: Size, factor: Integer }

pub type Vector = List<Entry>

// Every vector is kept in this shape: its entries are in order of their indexes, and no factor
// is 0.
pub spec fn is_sparse(vector: [Entry]) -> Bool {
  every at, entry in vector {
    entry.factor.value() != 0 and every earlier in 0..at { vector[earlier].index < entry.index }
  }
}

pub spec fn mentions(vector: [Entry], index: Int) -> Bool {
  any entry in vector { entry.index == index }
}

// A whole number, of any size, for each index. Those past the end are 0.
pub spec data Values { numbers: List<Int> }

// What a vector adds up to when each index stands for its value.
pub spec fn total(vector: [Entry], values: Values) -> Int {
  opaque

  vector.sum(entry => entry.factor.value() * value_at(values, entry.index))
}

pub spec fn value_at(values: Values, index: Int) -> Int {
  if 0 <= index < values.numbers.size { values.numbers[index] } else { 0 }
}

pub fn unit(index: Size) -> Vector { [Entry { index, factor: Integer.from_int(1) }] }

pub fn factor_at(vector: [Entry], index: Size) -> read Integer? {
  entry = try vector.get(vector.partition_point(entry => entry.index < index))
  if entry.index == index { entry.factor } else { none }
}

// Returns p * a + q * b.
pub fn combine(p: Integer, a: [Entry], q: Integer, b: [Entry]) -> Vector {
  claim every values: Values {
    total(result, values) == p.value() * total(a, values) + q.value() * total(b, values)
  }

  claim if is_sparse(a) and is_sparse(b) { is_sparse(result) }
  claim every entry in result { mentions(a, entry.index) or mentions(b, entry.index) }

  var combined = Vector(), i = 0, j = 0
  while i < a.size or j < b.size {
    invariant 0 <= i <= a.size and 0 <= j <= b.size
    invariant every values: Values {
      total(combined, values)
        == p.value() * total(a[..i], values) + q.value() * total(b[..j], values)
    }

    invariant if is_sparse(a) and is_sparse(b) {
      is_sparse(combined) and every entry in combined {
        (i == a.size or entry.index < a[i].index) and (j == b.size or entry.index < b[j].index)
      }
    }

    // A pass takes the next entry of a,
    proof scaled_total_grows(p, a, i)

    // or of b, or of both.
    proof scaled_total_grows(q, b, j)
    if j == b.size or (i < a.size and a[i].index < b[j].index) {
      push(edit combined, a[i].index, p.mul(a[i].factor))
      i += 1
    } else if i == a.size or b[j].index < a[i].index {
      push(edit combined, b[j].index, q.mul(b[j].factor))
      j += 1
    } else {
      push(edit combined, a[i].index, p.mul(a[i].factor).add(q.mul(b[j].factor)))
      i += 1
      j += 1
    }
  }

  combined
}

proof fn scaled_total_grows(scale: Integer, vector: [Entry], at: Int) {
  claim every values: Values {
    if 0 <= at < vector.size {
      scale.value() * total(vector[..at + 1], values)
        == scale.value() * total(vector[..at], values)
          + scale.value() * vector[at].factor.value() * value_at(values, vector[at].index)
    }
  }
}

fn push(edit vector: Vector, index: Size, take factor: Integer) {
  claim every values: Values {
    total(vector, values)
      == total(old vector, values) + (old factor).value() * value_at(values, index)
  }

  claim vector
    == if (old factor).value() == 0 {
      old vector
    } else {
      old vector + [Entry { index, factor: old factor }]
    }

  if not factor.is_zero() { vector.push(Entry { index, factor }) }
}

// The greatest common divisor of `start` and all the factors.
pub fn common_divisor(vector: [Entry], take start: Nat) -> Nat {
  var divisor = start
  for entry in vector {
    if divisor.to_u64() == 1 { break }
    divisor = divisor.gcd(entry.factor.magnitude)
  }

  divisor
}

pub fn divide(edit vector: Vector, divisor: Integer) {
  claim is_quotient(vector, old vector, divisor.value())
  claim every values: Values {
    divisor.value() * total(vector, values) == total(old vector, values)
  } by {
    quotient_total(vector, old vector, divisor.value(), values)
  }

  claim if is_sparse(old vector) { is_sparse(vector) }

  if divisor.to_int() == 1 { return }
  for edit entry in vector { entry.factor = divide_exactly(entry.factor, divisor) }
}

pub spec fn is_quotient(quotient: [Entry], vector: [Entry], divisor: Int) -> Bool {
  quotient.size == vector.size and every at, entry in quotient {
    entry.index == vector[at].index and entry.factor.value() * divisor == vector[at].factor.value()
  }
}

proof fn quotient_total(quotient: [Entry], vector: [Entry], divisor: Int, values: Values) {
  claim if is_quotient(quotient, vector, divisor) {
    divisor * total(quotient, values) == total(vector, values)
  }
}
