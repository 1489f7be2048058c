# Notes

## Open questions
- **What does a variable get when formulas contradict one another?** The spec doesn't say. Any formula of a contradiction could be the wrong one, so none of them is believed, even if it has the majority on its side. One slip in a tightly linked model can therefore leave many variables without a dimension until it's mended.
- **Can a declaration be the mistake?** It's listed in a conflict that needs it, but it's taken as true, so a declared variable always keeps its dimension. One wrong declaration can therefore get a conflict at each formula that uses it, with the formula as the suspect.
- **Can a helper's definition be the mistake?** If a call doesn't fit, the call is blamed, and the helper's other calls are still believed. The conflict names the helper. So if `kinetic(m, v)` is written as `m * v`, a call that's compared with an energy gets a conflict, while `e2 = kinetic(m, v)` gives e2 the dimension of momentum. The alternative is to dispute every call of a helper that a conflict names. A helper is set aside, with all its callers, only when a place in its own body is part of a contradiction.
- **What does it mean to leave out a place in a helper's body?** The helper's calls are still held to the signature of the whole body, so "minimal" and "would mend the model" take signatures as fixed. A user may notice that in two ways:
  - If a body contradicts other formulas, and not just itself or the declarations, one slip there can get conflicts at its calls. Those name the helper, but may have only sound formulas as suspects. The alternative is to check no call of such a helper, which would hide real mistakes when the helper is right.
  - If a body ties two variables together, as `g + h` does, its calls are stated in terms of the one that would be asked for first. A bad call that involves only the other is traced through the body, and so the helper is set aside. With `total(p) := p + fee + tip` and only tip declared, one bad call disputes all the others, which it wouldn't if fee were called wage.
- **Does `price = 12` say that price is a pure number?** It's taken to, as `x + 1` does. A number with a dimension is written `12 [money]`.
- **What is `1/3 [time]`?** A dimension belongs to the number just before it, so that's 1 / time. A third of a time unit is written `1 [time] / 3`.
- **Should `power(p, n) := p^n` work when it's passed a constant?** It takes only pure numbers, so `power(side, 2)` makes side pure, or is a conflict. The alternative is to solve such a helper again for each call.
- **Should a name in text take combining marks?** It doesn't, so `x̄` and many words in Hindi or Thai are syntax errors, and need a tree. Taking them means deciding whether two encodings of `é` are one variable.
- **Are recursive helpers needed?** They're refused with an error, since formulas seldom have them.
- **Which variables "still need a declaration"?** There's usually a choice. It's taken to mean a smallest set that would settle all the others.

## Rules that must always hold
1. A variable that could have several dimensions is never assigned one.
2. If my model has no contradiction and leaves a variable only one dimension, I'm told that dimension.
3. The places of a reported conflict really are contradictory when taken together, and a model with a contradiction always gets a conflict.
4. Exponents are exact fractions. They never round or overflow.
5. The order of my formulas makes no difference to anything in the report.
6. A helper function can be called at every dimension that its body allows, and at no other.
7. Declaring the variables that I'm asked for settles all the rest, and I'm asked for no more than that takes.

## Other rules
- There can be exponentially many conflicts, so the report aims at one for each mistake. Leaving out all of their suspects leaves no contradiction. If leaving out one place would mend the model, there's one conflict, and its suspects are all such places. (For a place in a helper's body, see the open questions.) A declaration is never a suspect.
- The calls of a helper whose body contradicts itself or the declarations aren't checked against it until it's mended, and nor are those of a helper that calls it. A mistake in one of those calls shows up then.
- A conflict lists its formulas in order of label, and of two formulas that say just the same, it may name either. Labels change nothing else, so they can be line numbers.
- The variables to declare are chosen first from those that no formula `x = ...` works out, and then by name.
- A constant exponent is numbers joined by `+ - * /` and whole powers. Anything else counts as a variable exponent, even `sqrt(4)`, or a helper's parameter that's always passed a number. A constant exponent that divides by zero is an error.
- A helper with the name of a built-in function takes its place. A parameter hides a variable of the same name.
- Repeating a statement exactly is accepted.
- Comparisons don't chain. Write `and(a < b, b < c)`.
- Text may nest 256 deep, and a number in it may have about 5,000 digits, so that a short formula can't exhaust the stack or the memory as it's read. The limit on digits also holds at each step in working out a constant exponent or a written dimension.
- A tree that the caller builds may be as deep as the stack allows, but `infer`'s memory grows with the square of its depth, to about 200 MB at 5,000 levels. So pass a very long sum as one list.
