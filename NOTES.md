# Notes

## Open questions
None.

## Rules that must always hold
1. The shares add up to exactly one, whatever the constants and concentrations are.
2. The shares satisfy every balance equation exactly: as much enzyme enters each state as leaves it.
3. No term is lost or made up. Terms combine or cancel only when their symbols and powers match.
4. The rate law is the net rate at which those shares release the product.
5. The limiting rate is what the rate law tends to as the chosen substance grows. For a list, it's what the law tends to as all of them grow, in whatever order and at whatever speeds.
6. A mechanism with no single steady state is refused, with its trapped groups shown, however large it is. Any other is solved, with one exception: it's refused if it's too large (README.md has the limit).
7. A line that can't be understood is reported, and never skipped or guessed at.
8. No name stands for more than one of a state, a substance and a constant.
9. Every substance or list that's asked about gets its limit, or the command says why not. A list that has no limit says why in its own section, and the rest of the derivation is printed as usual.
10. A mechanism is either derived in full or refused with its reason. No formula is ever cut short to fit.
11. Whether a mechanism is too large depends on the input and the options alone, and never on the clock or the machine.
12. Put back into their form, the printed kcat and Km give exactly the rate that they came from. So do Kic and Kiu. A rate that has the form always gets them.
13. Without a substance, the shares still add up to one and balance, or the trapped groups are shown.
14. When a list has no kinetic constants, the reason that's given agrees with its limiting rate's section.

## Other rules
- The rate is the net release of one substance, the product, for each unit of enzyme.
- If no line names the product, it's the one substance that stands to the right of an arrow, even if that's an inhibitor, as in `EI <-> E + I`. The heading names it.
- A state that drains away has a share of 0. If there's only one trapped group, there's a single steady state.
- Every constant and concentration is taken to be above zero, so every step that's written can happen. The exception is a substance that `--without` names. No step that binds it can happen, even one that gives it back.
- With `--without`, the trapped groups, shares, law and limits come from the steps that are left. The product, the order of symbols and the names that are taken stay those of the whole input.
- A state with no steps to or from another is a trapped group of its own.
- Two steps between the same states both count, even if they're written alike. A step may also lead from a state to itself.
- An exact common factor of a ratio is canceled, so the rate law and each limit are in lowest terms. The shares keep one denominator, and lose only the factors that they all have.
- That denominator is called D, with primes added while a state or a constant has that name. So it is with kcat, Km, Kic and Kiu, wherever they're labels.
- A rate has kinetic constants if it equals kcat [S] / (Km + [S]), where both are nonzero and free of [S]. A limiting rate that's zero or unbounded has none, and is said not to have that form. The advice to leave out a product follows either reason for having none, and always goes by the signs in the law's numerator.
- Whether a rate has that form, what kind an inhibitor is and whether Kic and Kiu are identical all go by the formulas, and not by what happens at particular values.
- Inhibitors come in the order in which the input's steps first name them, including the steps that are left out.
- A mistake in an option's names is reported ahead of any trapped groups.
- If the rate grows without bound, the output says so, and gives what it grows as. At values that make that formula zero, the rate grows more slowly, or not at all. A negative rate means that the product is being used up.
- "Plentiful together" means at any speeds, and not in fixed proportions. So [A] / ([A] + [B]^2) has no limit for `-p A,B`, although it tends to 0 in any fixed proportion.
- A list's rate is unbounded only if it grows however the substances compare. What it grows as keeps each term that leads at some speeds, so it may have sums, as [A] [B] / ([A] + [B]) does. If one product of the listed concentrations in its numerator has only plus signs and another only minus signs, as in k1 [S] - k-1 [P], the rate is said to depend on how they compare. If the signs turn on other values, the formula is given, and holds except where its terms cancel or nearly do.
- Whether a list has a limit goes by the formulas, and not by what happens at particular values.
- `--plentiful` ignores spaces around a single name too. `--without` and `--vary` take a name exactly as it's given, so a comma or a space there is a mistake.
- Lines may come in any order, and there may be several `states:` lines. Symbols and shares are printed in the input's order. Only the first mistake found is reported.
- A line ends with LF or CR LF. Any other line break that has text on both sides, such as a lone CR or U+2028, is a mistake, even in a comment.
- Names start with a letter, and are compared exactly, so case matters and the micro sign isn't a Greek mu. They may have digits, `_` and `'`. A state or a substance may also have `*`, `.`, `·` and `-`, and end with plus signs.
- `<=>` and `⇌` mean the same as `<->`, and `→` the same as `->`.
- Output is wrapped between terms at 80 columns. A longer term isn't split, and nor is a heading, a sentence or the line that lists what's left out.
- No particular number makes a mechanism far slower than its neighbors do.
- The limit on time outranks the one on memory, so a mechanism that needs under 500 MB is still refused if it needs too much work. Work is counted and not timed, so that refusal comes after anything from one minute to two.
- Work on multipliers with tens of thousands of digits is counted at its worst. So a ring of eight states with patterned 90,000-digit multipliers is refused, although it would take only 300 MB and 20 seconds.
- The whole input is always read, since only that tells whether there are several trapped groups. With more than a million states or so, that can pass 2 GB. Reading a number with millions of digits isn't limited either.
