# Reviews

## 2027-01-09, of dcfafea
One bug was found, and it's one of speed. No wrong answer or panic was found.

### What was tried
All of it went through a caller that isn't committed, built with `stet build`.
- 20,000 random models with helpers and inputs, against a separate checker that expands each call in place and tries every set of statements. They agreed on whether there's a conflict, the known dimensions, that the variables asked for are enough and none is spare, the explanations and their order, each factor, `involved` and `likely`.
- 6,000 more with their statements shuffled, and with their variables renamed. Nothing changed that shouldn't.
- The edges of the rules for inputs, zero and exponents, a variable named like a base, and `most_statements` of 0 and of a billion.
- Text nested 250 and 300 deep, a sum of 20,000 terms, a product of 2,000 variables, and exponents of 5,000 digits.
- About 100 large models with known slips: spreadsheets of up to 2,000 formulas, growth models, grids, running totals and libraries of helpers. Apart from the bug below, the slowest took about 3 seconds.

### Bug: a diagnosis takes minutes when helpers share smaller helpers
**Input.** The bases are money and time. `budget` is declared as money, and `hours` as time.
- 40 helpers, `cost1(h) := 1 [money / time] * h` up to `cost40(h) := 40 [money / time] * h`.
- Three helpers, `plan_a`, `plan_b` and `plan_c`, each with the parameter h and the body `cost1(h) + cost2(h) + ... + cost40(h)`.
- Three slips, labeled a, b and c: `a = budget - plan_a(hours) * hours`, `b = budget - plan_b(hours) / hours` and `c = budget - plan_c(budget)`.
- 197 sound formulas, `x4 = budget - plan_b(hours)` up to `x200`, which call plan_b, plan_c and plan_a in turn.

**The right answer** is two explanations, within a few seconds: the formulas a, b and c, or the two declarations with formula c. The ticket for diagnoses (b0b014a) asks for that speed on 200 formulas with three slips. No helper is wrong or in an explanation. With the costs written out in each plan, the same diagnosis takes 21 ms.

**What it did.** It gave that answer, in these times. `infer` takes 2 ms.

| Cost helpers | `most_statements` | Time |
|-|-|-|
| 20 | 3 | 1.5 s |
| 30 | 3 | 6 s |
| 30 | 4 | 39 s |
| 30 | 10 | 156 s |
| 40 | 3 | 13 s |
| 40 | 4 | 127 s |
| 80 | 3 | 153 s |

README.md does warn of helpers that other helpers call, but its example takes 3 seconds. It also says that a larger `most_statements` is slow "if the model needs that many", and this model needs only three.

### For the owner to decide
Each of these follows the rules as they're written, but could mislead a user.
1. **A printed change doesn't say which occurrence it means.** For formula b above, it prints "multiply `hours` by time". That works for the argument, and not for the divisor. For formula c it offers to multiply `budget` by money / time, and also by time / money. Only a `Part`'s `path` tells them apart.
2. **A sound helper takes the blame for separate slips.** With bill as money, hours as time and `taxed(p) := 1.2 * p`, add `x = taxed(bill) + hours` and `y = taxed(hours) + bill * hours`. The only explanation is "helper taxed: no one part would mend it", and x is likely time. Neither wrong formula is named. README.md's warning shows this only for declarations.
3. **A wrong helper still gives a known dimension.** With `kinetic(m, v) := m * v` and e declared as an energy, `e = kinetic(m, v)` gets a conflict, but `e2 = kinetic(m, v)` makes e2 a momentum. README.md says so. The diagnosis doesn't point to the helper either, and offers just the formula for e and three declarations.
4. **An input that's used as an exponent makes the base pure, with no warning.** `n = 2`, `area = side^n` and `vol = area * side` give all four variables as pure, and nothing is asked for. If side is declared as length, there's a conflict, and the diagnosis offers to make side pure. The table in README.md gives the rule, but inputs make it easier to run into.
5. **`1/3 [time]` is 1 / time,** with no warning. README.md says so.
