// Sparse vectors of whole numbers. An equation is one, and says that its total is 0.

import big { Integer, Nat }
import ./fraction { divide_exactly }

pub data Entry { index: Size, factor: Integer }

// The entries are in order of their indexes, and no factor is 0.
pub type Vector = List<Entry>

// What a vector adds up to when each index stands for its item of `values`, or else for 0.
pub spec fn total(vector: [Entry], values: [Integer]) -> Int {
  opaque

  vector.sum(entry => entry.factor.value() * value_at(values, entry.index))
}

pub spec fn value_at(values: [Integer], index: Int) -> Int {
  if 0 <= index < values.size { values[index].value() } else { 0 }
}

pub fn unit(index: Size) -> Vector { [Entry { index, factor: Integer.from_int(1) }] }

pub fn factor_at(vector: [Entry], index: Size) -> read Integer? {
  entry = try vector.get(vector.partition_point(entry => entry.index < index))
  if entry.index == index { entry.factor } else { none }
}

// Returns p * a + q * b.
pub fn combine(p: Integer, a: [Entry], q: Integer, b: [Entry]) -> Vector {
  claim every values: List<Integer> {
    total(result, values) == p.value() * total(a, values) + q.value() * total(b, values)
  }

  var combined = Vector(), i = 0, j = 0
  while i < a.size or j < b.size {
    invariant 0 <= i <= a.size and 0 <= j <= b.size
    invariant every values: List<Integer> {
      total(combined, values)
        == p.value() * total(a[..i], values) + q.value() * total(b[..j], values)
    }

    proof scaled_total_grows(p, a, i)
    proof scaled_total_grows(q, b, j)
    if j == b.size or (i < a.size and a[i].index < b[j].index) {
      push(edit combined, a[i].index, p.mul(a[i].factor))
      i += 1
    } else if i == a.size or b[j].index < a[i].index {
      push(edit combined, b[j].index, q.mul(b[j].factor))
      j += 1
    } else {
      push(edit combined, a[i].index, p.mul(a[i].factor).add(q.mul(b[j].factor)))
      i += 1
      j += 1
    }
  }

  combined
}

proof fn scaled_total_grows(scale: Integer, vector: [Entry], at: Int) {
  claim every values: List<Integer> {
    if 0 <= at < vector.size {
      scale.value() * total(vector[..at + 1], values)
        == scale.value() * total(vector[..at], values)
          + scale.value() * vector[at].factor.value() * value_at(values, vector[at].index)
    }
  }
}

fn push(edit vector: Vector, index: Size, take factor: Integer) {
  claim every values: List<Integer> {
    total(vector, values)
      == total(old vector, values) + (old factor).value() * value_at(values, index)
  }

  if not factor.is_zero() { vector.push(Entry { index, factor }) }
}

// The greatest common divisor of `start` and all the factors.
pub fn common_divisor(vector: [Entry], take start: Nat) -> Nat {
  var divisor = start
  for entry in vector {
    if divisor.to_u64() == 1 { break }
    divisor = divisor.gcd(entry.factor.magnitude)
  }

  divisor
}

pub fn divide(edit vector: Vector, divisor: Integer) {
  if divisor.to_int() == 1 { return }
  for edit entry in vector { entry.factor = divide_exactly(entry.factor, divisor) }
}
