// Gives a random model's statements other names. Any name or label that isn't a key stays as it is.

import dimensions { Expression, Source }
import random { Rng }
import ./plain { Statement }
import ./plain_diagnosis { with_children }
import ./samples { variables }

// Swaps the names of the variables, helpers and parameters among themselves.
pub fn shuffled_names(edit rng: Rng) -> Map<Text, Text> {
  old_names = variables + ["f0", "f1", "f2", "f3", "p", "q"]
  var shuffled = copy old_names, names = Map<Text, Text>()
  rng.shuffle(edit shuffled)
  for at, name in old_names { names[name] = shuffled[at] }
  names
}

fn new_name(name: Str, names: Map<Text, Text>) -> Text { names.get(name) else name }

pub fn renamed_tree(tree: Expression, names: Map<Text, Text>) -> Expression {
  children = List.filled_by(tree.child_count(), at => renamed_tree(tree.child(at), names))
  match tree {
    :variable(name) => :variable(new_name(name, names))
    :call(name, _) => :call(new_name(name, names), children)
    else => with_children(tree, children)
  }
}

pub fn renamed_source(source: Source, names: Map<Text, Text>) -> Source {
  match source {
    :declaration(name) => :declaration(new_name(name, names))
    :helper(name) => :helper(new_name(name, names))
    :formula(label) => :formula(new_name(label, names))
  }
}

pub fn renamed(statements: [Statement], names: Map<Text, Text>) -> List<Statement> {
  statements.map(statement => Statement {
    source: renamed_source(statement.source, names),
    parameters: statement.parameters.map(name => new_name(name, names)),
    tree: renamed_tree(statement.tree, names),
  })
}
