# Notes

## Open questions
None.

## Rules that must always hold
1. A variable that could have several dimensions is never assigned one.
2. If my model has no contradiction and leaves a variable only one dimension, I'm told that dimension.
3. The places of a reported conflict really are contradictory when taken together, and a model with a contradiction always gets a conflict, however many calls go unchecked.
4. Exponents are exact fractions, including those of the dimensions that a part is said to have and need. They never round or overflow.
5. The order of my statements changes nothing in a report or a diagnosis. Renaming my variables or helpers changes no known dimension, and nothing about which statements are set aside. In a diagnosis, names and labels change only the order of what's listed, and so which 20 explanations are shown.
6. A helper function can be called at every dimension that its body allows, and at no other.
7. Declaring the variables that I'm asked for settles all the rest, and I'm asked for no more than that takes.
8. Leaving out an explanation that a diagnosis lists really leaves no contradiction, and no smaller set would. Each change that I'm offered names just one place in its statement, and works as described when I make it there.
9. A likely dimension holds whichever best explanation is the right one.
10. An input's value never causes a conflict, and never gives any variable a dimension. The formula that gives it is never in a conflict or an explanation, and is never set aside.
11. If an exponent isn't constant, the order of its terms or factors never decides whether it's accepted.

## Other rules
- A report takes a declaration as true, so a declared variable always keeps its dimension there. One wrong declaration can get a conflict at each formula that uses it, with the formula as the suspect.
- **When one binding helper calls another, they're judged from the inside out, in rounds.** A round checks the calls of the helpers that are true so far, in formulas and helpers alike. At first those are the sound ones that aren't binding. It then takes as true each helper that isn't in doubt, doesn't contradict itself, calls only true helpers, and has no call of a binding helper that's part of a contradiction. Those that no round takes are set aside. So `late(q) := q * total(cost)` is set aside along with `cost = total(bill) / hours`, but not along with `cost = late(hours)`, which isn't checked until late is true.
- There can be exponentially many conflicts, so the report aims at one for each mistake. Leaving out all of their suspects leaves no contradiction among the places that are checked. If leaving out one place would do that, there's one conflict, and its suspects are all such places. What's taken as true is never left out, and is never a suspect.
- Names may decide which variables are asked for, and so whether an open variable is undetermined or disputed. They may also decide which conflicts are listed, where there's a choice. A conflict lists its formulas in order of label, and of two formulas that say just the same, it may name either. Labels change nothing else in a report, so they can be line numbers.
- Among the inputs, and then among the other variables, those that no formula `x = ...` works out are asked for first, and then they go by name. Giving an input its value doesn't count as working it out. So an input isn't asked for if other inputs would settle it: with `fee = 5`, `tip = 2` and `total = fee + tip`, only fee is.
- A variable is an input even if it's given several values, or another formula works it out too. `x = 0` makes x an input, like any other value.
- An input's value isn't worked out, so `x = 1/0` and `x = 2^0.5` are both accepted. A constant exponent in it is, so `x = 2^(1/0)` is an error.
- In a tree, an empty sum or product is a plain number. An input has to be the left side itself, and not a sum or product of one term.
- A constant exponent is numbers joined by `+ - * /` and whole powers. Anything else counts as a variable exponent, even `sqrt(4)`, or a helper's parameter that's always passed a number. So with `power(p, n) := p^n`, `power(side, 2)` makes side pure, or is a conflict.
- Only a constant exponent can be refused for its size or for dividing by zero, and that includes one inside another exponent. So `a^(1/0 + n)` is accepted, and `a^(n * 2^(1/0))` isn't. A single number that's too large to read, such as `1e99999`, is refused wherever it is.
- A name in text can't have combining marks, so `x̄` and many words in Hindi or Thai are syntax errors, and need a tree.
- A helper with the name of a built-in function takes its place, even when a diagnosis leaves it out. A parameter hides a variable of the same name.
- Repeating a statement exactly is accepted.
- A flag begins with a bare name, so `(ok) = a > b` is a chain. `parse_expression` reads a whole formula, and so accepts a flag.
- Text may nest 256 deep, and a number in it may have about 5,000 digits, so that a short formula can't exhaust the stack or the memory as it's read. The limit on digits also holds at each step in working out a constant exponent or a written dimension. It goes by the value, so `1^20000` and `0e99999` are within it.
- A tree that the caller builds may be as deep as the stack allows, but `infer`'s memory grows with the square of its depth, to about 200 MB at 5,000 levels. So pass a very long sum as one list.

### In a diagnosis
- Names are compared by their bytes, one statement at a time. So "formula 10" comes before "formula 9", and an explanation's declarations come before its formulas, and those before its helpers.
- A statement's parts are listed from left to right, each before the parts inside it. A term that's subtracted has its sign, as in a conflict.
- An occurrence is a whole expression of the tree, on either side of `=` or in an exponent. So `1` doesn't occur in `1 [money]`, and `a` does occur in `-a`. In a caller's tree, a sum or product of one term is the same occurrence as that term.
- A constant exponent isn't a part and has none inside it, even as the second argument of `pow`. The first argument of `pow` is always a part, though the base of `a^2` isn't.
- A part of a helper has just one dimension only if the mended helper allows it no other at any call. It isn't enough that the model's calls happen to agree.
