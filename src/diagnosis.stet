// What `diagnose` returns, and how it reads as text.

import ./dimension { Dimension }
import ./model { Source }

pub data Diagnosis {
  outcome: Outcome,

  // The first 20 of the best explanations. Those with fewer declarations come first, and then they
  // go in order of their statements' printed names.
  explanations: List<Explanation> = [],

  // Whether there are best explanations that aren't listed.
  has_more: Bool = false,

  // Every statement of every best explanation, listed or not, in order of its printed name.
  involved: List<Source> = [],

  // The variables that have just one dimension when all of those are left out, in order of name.
  likely: Map<Text, Dimension> = Map(),
}

pub type Outcome =
  | nothing_to_change
  | explained

  // No explanation has as few statements as this.
  | needs_more_than(Size)

// Statements that leave no contradiction when they're all left out, in order of their printed
// names.
pub data Explanation { changes: List<Change> }

pub data Change { source: Source }

pub fn Explanation.sources(self) -> List<Source> { @changes.map(change => change.source) }

pub Diagnosis is Shown {
  fn text(self) -> Text {
    var lines = List<Text>()
    match @outcome {
      :nothing_to_change => lines.push("nothing to change")
      :needs_more_than(most) =>
        lines.push("more than {most.with_noun("statement", "statements")} must change")
      :explained => for at, explanation in @explanations {
        lines.push("explanation {at + 1}:")
        lines.append("{explanation}".lines().map(line => "  {line}"))
      }
    }

    if @has_more {
      lines.push("there are more explanations that are just as good")
    }

    if not @likely.is_empty() { lines.push("likely dimensions:") }
    for name, dimension in @likely { lines.push("  {name}: {dimension}") }
    lines.join("\n")
  }
}

pub Explanation is Shown {
  fn text(self) -> Text { @changes.map(change => "{change}").join("\n") }
}

pub Change is Shown {
  fn text(self) -> Text { "{@source}" }
}
