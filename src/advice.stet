// What `diagnose` returns, and how it reads as text.

import ./dimension { Dimension }
import ./expression { Expression }
import ./model { Source }

pub data Diagnosis {
  outcome: Outcome,

  // The first 20 of the best explanations. Those with fewer declarations come first, and then they
  // go in order of their statements' printed names.
  explanations: List<Explanation> = [],

  // Whether there are best explanations that aren't listed.
  has_more: Bool = false,

  // Every statement of every best explanation, listed or not, in order of its printed name.
  involved: List<Source> = [],

  // The variables that have just one dimension when all of those are left out, in order of name.
  likely: Map<Text, Dimension> = Map(),
}

pub type Outcome =
  | nothing_to_change
  | explained

  // No explanation has as few statements as this.
  | needs_more_than(Size)

// Statements that leave no contradiction when they're all left out, in order of their printed
// names.
pub data Explanation { changes: List<Change> }

// How to mend one statement, when the explanation's others are left out.
pub data Change { source: Source, remedy: Remedy }

pub type Remedy =
  // The dimension that the rest of the model gives a declared variable.
  | declare(Dimension)

  // Any one of these parts of a formula or helper would do. It's empty if no one part would.
  | multiply(List<Part>)

pub data Part {
  // The children to take from the top of the statement's tree, to reach the expression.
  path: List<Size>,
  expression: Expression,

  // If the statement has this expression more than once, which one it is, counting from 1.
  occurrence: Size? = none,

  // What to multiply it by. In a helper, that's the same at every call.
  factor: Dimension,

  // This is none unless the part has just one dimension once it's mended.
  mismatch: Mismatch?,
}

pub data Mismatch { has: Dimension, needs: Dimension }

pub fn Explanation.sources(self) -> List<Source> { @changes.map(change => change.source) }

pub Diagnosis is Shown {
  fn text(self) -> Text {
    var lines = List<Text>()
    match @outcome {
      :nothing_to_change => lines.push("nothing to change")
      :needs_more_than(most) =>
        lines.push("more than {most.with_noun("statement", "statements")} must change")
      :explained => for at, explanation in @explanations {
        lines.push("explanation {at + 1}:")
        lines.append("{explanation}".lines().map(line => "  {line}"))
      }
    }

    if @has_more {
      lines.push("there are more explanations that are just as good")
    }

    if not @likely.is_empty() { lines.push("likely dimensions:") }
    for name, dimension in @likely { lines.push("  {name}: {dimension}") }
    lines.join("\n")
  }
}

pub Explanation is Shown {
  fn text(self) -> Text { @changes.map(change => "{change}").join("\n") }
}

pub Change is Shown {
  fn text(self) -> Text {
    advice = match @remedy {
      :declare(dimension) => "it should be {dimension}"
      :multiply([]) => "no one part would mend it"
      :multiply([part]) => "{part}"
      :multiply(parts) => "do one of these" + parts.map(part => "\n  - {part}").join("")
    }

    "{@source}: {advice}"
  }
}

pub Part is Shown {
  fn text(self) -> Text {
    reason = @mismatch.map(each => ", as it's {each.has} and needs {each.needs}") else ""
    which = @occurrence.map(n => "the {ordinal(n)} ") else ""
    "multiply {which}`{@expression}` by {@factor}{reason}"
  }
}

fn ordinal(n: Size) -> Text {
  ending = match n % 10 {
    _ if 11 <= n % 100 <= 13 => "th"
    1 => "st"
    2 => "nd"
    3 => "rd"
    else => "th"
  }

  "{n}{ending}"
}
