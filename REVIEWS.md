# Reviews

## 2027-01-09, of dcfafea
One bug was found, and it's one of speed. No wrong answer or panic was found.

### What was tried
All of it went through a caller that isn't committed, built with `stet build`.
- 20,000 random models with helpers and inputs, against a separate checker that expands each call in place and tries every set of statements. They agreed on whether there's a conflict, the known dimensions, that the variables asked for are enough and none is spare, the explanations and their order, each factor, `involved` and `likely`.
- 6,000 more with their statements shuffled, and with their variables renamed. Nothing changed that shouldn't.
- The edges of the rules for inputs, zero and exponents, a variable named like a base, and `most_statements` of 0 and of a billion.
- Text nested 250 and 300 deep, a sum of 20,000 terms, a product of 2,000 variables, and exponents of 5,000 digits.
- About 100 large models with known slips: spreadsheets of up to 2,000 formulas, growth models, grids, running totals and libraries of helpers. Apart from the bug below, the slowest took about 3 seconds.

### Bug: a diagnosis takes minutes when helpers share smaller helpers
**Input.** The bases are money and time. `budget` is declared as money, and `hours` as time.
- 40 helpers, `cost1(h) := 1 [money / time] * h` up to `cost40(h) := 40 [money / time] * h`.
- Three helpers, `plan_a`, `plan_b` and `plan_c`, each with the parameter h and the body `cost1(h) + cost2(h) + ... + cost40(h)`.
- Three slips, labeled a, b and c: `a = budget - plan_a(hours) * hours`, `b = budget - plan_b(hours) / hours` and `c = budget - plan_c(budget)`.
- 197 sound formulas, `x4 = budget - plan_b(hours)` up to `x200`, which call plan_b, plan_c and plan_a in turn.

**The right answer** is two explanations, within a few seconds: the formulas a, b and c, or the two declarations with formula c. The ticket for diagnoses (b0b014a) asks for that speed on 200 formulas with three slips. No helper is wrong or in an explanation. With the costs written out in each plan, the same diagnosis takes 21 ms.

**What it did.** It gave that answer, in these times. `infer` takes 2 ms.

| Cost helpers | `most_statements` | Time |
|-|-|-|
| 20 | 3 | 1.5 s |
| 30 | 3 | 6 s |
| 30 | 4 | 39 s |
| 30 | 10 | 156 s |
| 40 | 3 | 13 s |
| 40 | 4 | 127 s |
| 80 | 3 | 153 s |

README.md does warn of helpers that other helpers call, but its example takes 3 seconds. It also says that a larger `most_statements` is slow "if the model needs that many", and this model needs only three.

### For the owner to decide
Each of these follows the rules as they're written, but could mislead a user.
1. **A printed change doesn't say which occurrence it means.** For formula b above, it prints "multiply `hours` by time". That works for the argument, and not for the divisor. For formula c it offers to multiply `budget` by money / time, and also by time / money. Only a `Part`'s `path` tells them apart.
2. **A sound helper takes the blame for separate slips.** With bill as money, hours as time and `taxed(p) := 1.2 * p`, add `x = taxed(bill) + hours` and `y = taxed(hours) + bill * hours`. The only explanation is "helper taxed: no one part would mend it", and x is likely time. Neither wrong formula is named. README.md's warning shows this only for declarations.
3. **A wrong helper still gives a known dimension.** With `kinetic(m, v) := m * v` and e declared as an energy, `e = kinetic(m, v)` gets a conflict, but `e2 = kinetic(m, v)` makes e2 a momentum. README.md says so. The diagnosis doesn't point to the helper either, and offers just the formula for e and three declarations.
4. **An input that's used as an exponent makes the base pure, with no warning.** `n = 2`, `area = side^n` and `vol = area * side` give all four variables as pure, and nothing is asked for. If side is declared as length, there's a conflict, and the diagnosis offers to make side pure. The table in README.md gives the rule, but inputs make it easier to run into.
5. **`1/3 [time]` is 1 / time,** with no warning. README.md says so.

## 2027-01-09, of 9612caf
This review looked where the one above didn't. It found two bugs: another slow diagnosis, and a sound formula that's refused. No wrong dimension or panic was found.

### What was tried
All of it went through a separate project that took the package by `stet add`, and isn't committed.
- 20,000 random models with up to eight nested helpers, against a separate checker of the report. About 13,000 had a conflict, and 7,000 had a helper set aside. Every conflict was contradictory and minimal, and its paths were right. The suspects kept the rules in NOTES.md, and every signature and undetermined product was right. No caller of a helper that was set aside was believed. Each model was also diagnosed, to look for a panic.
- About 40 odd formulas and dimensions, each of which was either refused, or printed and read back the same. Also a cycle of helpers, removing and replacing a helper, a model with no bases, and stray spaces in names.
- About 200 large models: declarations on the outputs or at random, names in other orders, long sums as pairwise trees, 200 nested `if`s, a helper call in every formula, more formulas than unknowns, chains of 10,000, and separate accounts that share a rate. Apart from the last kind, the slowest took 5 seconds.

### Bug 1: a diagnosis takes minutes when separate slips share a sound variable
**Input.** The bases are money and time, and `rate` is declared as `1`. There are no helpers. There are five accounts, a to e, each with 39 months. Account a has these statements, and the others are the same under their own letters. A formula's label is the variable on its left.
- `a0` is declared as money, and `a_pay` as money / time.
- `a1 = a0 * (1 + rate)`, `a2 = a1 * (1 + rate)`, and so on up to `a39`.
- One slip, `a_end = a39 + a_pay`.

That's 200 formulas. Call `diagnose(model, most_statements: 5)`.

**The right answer** is explanations with one statement from each account, within a few seconds. README.md says "Contradictions with no statement in common are explained separately, so those cost little." The report's five conflicts have no statement in common, and `rate` isn't at fault in any of them.

**What it did.** It gave those explanations after 348 seconds. With a rate of its own for each account, undeclared, it gives the same ones in 0.13 seconds. In the table, `most_statements` is the number of accounts, so the rows with three are at the default. `infer` takes at most 20 ms on any of these.

| Accounts | Months | Formulas | One `rate`, declared | One `rate`, undeclared | A rate for each account |
|-|-|-|-|-|-|
| 3 | 66 | 201 | 1.1 s | 0.11 s | 0.11 s |
| 3 | 360 | 1,083 | stopped after 9 minutes | 4.5 s | 1.1 s |
| 4 | 49 | 200 | 22 s | 0.6 s | 0.11 s |
| 5 | 39 | 200 | 348 s | 10 s | 0.13 s |
| 6 | 32 | 198 | stopped after 5 minutes | 155 s | 0.15 s |
| 8 | 12 | 104 | stopped after 2 minutes | 292 s | 0.13 s |

It's also slow if the accounts share an undeclared rate for each month: three accounts of 360 months were stopped after 8 minutes. README.md does warn of a larger `most_statements`, but that doesn't cover three slips at the default.

### Bug 2 (minor): an exponent that isn't constant is refused as too large
**Input.** The one formula `y = 0.5^((1 + 0.05/365)^3650 * n)`.

**The right answer** is that y and n are pure. The exponent has a variable in it, and NOTES.md limits the digits only of a written number, a constant exponent and a written dimension.

**What it did.** `infer` and `diagnose` both fail with "a number has more than 5000 digits". With the factors swapped, as `y = 0.5^(n * (1 + 0.05/365)^3650)`, it gives the right answer.

### For the owner to decide
Each of these follows the rules as they're written, but could mislead a user.
1. **A slip can make an undeclared input pure, with no warning.** With price as money / item, `sold = 300` and `total = price * sold + price` give sold as pure and total as money / item. Nothing is asked for, and the diagnosis says that there's nothing to change. The conflict shows only if sold is declared anyway.
2. **A broken helper hides a slip, whose dimension is then given as known.** With wage as money / time and hours as time, take `pay = wage / hours`, `x = cost(pay, hours)` and `cost(r, t) := r * t + 1 [money] + 1 [time]`. The report gives pay as money / time^2. Once the helper's last term is removed, pay is disputed. README.md says that such calls go unchecked.
3. **A stray space makes a different name, with no error.** `declare("bill ", "money")` says nothing of `bill`, so `x = bill + 1 [time]` makes bill a time, with no conflict. Likewise a helper's parameter `"bill "` doesn't hide the variable bill in its body. A caller that splits `m, v` at the comma would meet this.
