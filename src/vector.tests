import ./fixtures { sparse }

test "combining agrees with plain arithmetic" (p: i8, a: [i8; 5], q: i8, b: [i8; 5]) {
  combined = combine(
    Integer.from_int(p),
    sparse(a.map(n => Int(n))),
    Integer.from_int(q),
    sparse(b.map(n => Int(n))),
  )

  expect combined == sparse(List.filled_by(5, i => Int(p) * a[i] + Int(q) * b[i]))
}
