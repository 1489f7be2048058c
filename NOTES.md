# Notes

## Open questions
- **What does a variable get when formulas contradict one another?** The spec doesn't say. Any formula of a contradiction could be the wrong one, so none of them is believed, even if it has the majority on its side. One slip in a tightly linked model can therefore leave many variables without a dimension until it's mended.
- **Can a declaration be the mistake?** It's listed in a conflict that needs it, but it's taken as true, so a declared variable always keeps its dimension.
- **Which variables "still need a declaration"?** There's usually a choice. It's taken to mean a smallest set that would settle all the others.

## Rules that must always hold
1. A variable that could have several dimensions is never assigned one.
2. If my model has no contradiction and leaves a variable only one dimension, I'm told that dimension.
3. The places of a reported conflict really are contradictory when taken together, and a model with a contradiction always gets a conflict.
4. Exponents are exact fractions. They never round or overflow.
5. The order of my formulas makes no difference to anything in the report.
6. A helper function can be called at every dimension that its body allows, and at no other.
7. Declaring the variables that I'm asked for settles all the rest, and I'm asked for no more than that takes.
