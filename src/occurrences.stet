// Counts how often a statement has an expression, so that a change can say which one it means.

import ./expression { Expression }

// Which occurrence of its expression the path leads to, counting from 1 and from left to right.
// Returns none if it's the only one.
pub fn occurrence_at(tree: Expression, path: [Size]) -> Size? {
  sought = tree.subexpression_at(path)
  if count_of(tree, sought) == 1 { none } else { count_before(tree, path, sought) + 1 }
}

fn count_of(tree: Expression, sought: Expression) -> Size {
  if reads_as(tree, sought) { return 1 }
  var count: Size = 0
  for at in 0..tree.child_count() { count += count_of(tree.child(at), sought) }
  count
}

fn count_before(tree: Expression, path: [Size], sought: Expression) -> Size {
  [at, ..] = path else return 0
  var count = count_before(tree.child(at), path[1..], sought)
  for earlier in 0..at { count += count_of(tree.child(earlier), sought) }
  count
}

// A caller's trees may differ in ways that don't show in their text, as a sum of one term does from
// that term, or an empty sum from 0.
fn reads_as(tree: Expression, other: Expression) -> Bool {
  if tree is :sum([only]) | :product([only]) { return reads_as(only, other) }
  if other is :sum([only]) | :product([only]) { return reads_as(tree, only) }
  if is_one_number(tree) and is_one_number(other) { return "{tree}" == "{other}" }
  tree.child_count() == other.child_count()
    and tree.heading() == other.heading()
    and every at in 0..tree.child_count() { reads_as(tree.child(at), other.child(at)) }
}

fn is_one_number(tree: Expression) -> Bool {
  tree is :number(_) | :negate(:number(_)) | :sum([]) | :product([])
}
