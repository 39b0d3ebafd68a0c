# Notes

## Open questions
None.

## Rules that must always hold
1. The shares add up to exactly one, and as much enzyme enters each state as leaves it. That holds whatever the constants and concentrations are, and also when a substance is left out.
2. No term is lost or made up. Terms combine or cancel only when their symbols and powers match.
3. The rate law is the net rate at which those shares release the product.
4. Every substance or list that's asked about gets its limiting rate, or its own section says why it has none, and the rest is printed as usual. The limit is what the law tends to as the substance grows, or as all of a list's substances do, in whatever order and at whatever speeds.
5. Put back into their form, the printed kcat, Km, Kic and Kiu give exactly the rate that they came from. A rate that has the form always gets them. When a list has none, the reason that's given agrees with its limiting rate's section.
6. A mechanism is either derived in full or refused with its reason, and no formula is ever cut short to fit. One with no single steady state has its trapped groups shown, however large it is. Any other is refused only if it's too large, which depends on the input and the options alone, and never on the clock or the machine.
7. A line that can't be understood is reported, and never skipped or guessed at.
8. No name stands for more than one of a state, a substance and a constant.

## Other rules

### Input
- Lines may come in any order, and there may be several `states:` lines.
- A line break other than LF or CR LF, such as a lone CR or U+2028, is a mistake if it has text on both sides, even in a comment.
- Names start with a letter, and are compared exactly, so case matters and the micro sign isn't a Greek mu. They may have digits, `_` and `'`. A state or a substance may also have `*`, `.`, `·` and `-`, and end with plus signs.
- `<=>` and `⇌` mean the same as `<->`, and `→` the same as `->`.
- Two steps between the same states both count, even if they're written alike. A step may also lead from a state to itself.
- The one substance to the right of an arrow is taken for the product even if it's an inhibitor, as in `EI <-> E + I`.
- `--without` and `--vary` take a name exactly as it's given, so a comma or a space there is a mistake.
- Only the first mistake found is reported. One in an option's names comes ahead of any trapped groups.

### The steady state
- Every constant and concentration is taken to be above zero, so every step that's written can happen. The exception is a step that binds a substance that's left out, even if it gives that substance back.
- There's a single steady state if there's only one trapped group, and the states that drain into it have a share of 0. A state with no steps to or from another is a trapped group of its own.

### Limits and kinetic constants
- Every verdict goes by the formulas, and not by what happens at particular values: whether there's a limit, whether a rate has kinetic constants, what kind an inhibitor is, and whether Kic and Kiu are identical. So at values where the terms of what a rate "grows as" cancel, or nearly do, it may grow more slowly or not at all.
- A list's substances needn't grow in fixed proportions, so [A] / ([A] + [B]^2) has no limit for `-p A,B`, although it tends to 0 in any fixed proportion. A list's rate is unbounded only if it grows at all speeds, and what it grows as keeps each term that leads at some, as [A] [B] / ([A] + [B]) does. But if one product of the listed concentrations in its numerator has only plus signs and another only minus signs, as in k1 [S] - k-1 [P], the rate is said to depend on how they compare. If the signs turn on other values, the formula is given.
- A limiting rate that's zero or unbounded has no kinetic constants, and is said not to have their form. Whatever the reason for having none, the advice to leave out a product follows if the law's numerator has terms of both signs.

### Output
- The rate law and each limit are in lowest terms. The shares keep one denominator, and lose only the factors that they all have.
- The labels D, kcat, Km, Kic and Kiu get primes added while a state or a constant has that name.
- Symbols, shares and inhibitors come in the input's order. That order, and the names that are taken, go by the whole input, including any steps that are left out.
- Output is wrapped between terms at 80 columns. A longer term isn't split, and nor is a heading, a sentence or the line that lists what's left out.

### Size
- A mechanism that needs under 500 MB is refused only if it needs too much work. Work is counted and not timed, so that refusal comes after anything from one minute to two.
- No particular number makes a mechanism far slower than its neighbors do. But work on multipliers with tens of thousands of digits is counted at its worst. So a ring of eight states with patterned 90,000-digit multipliers is refused, although it would take only 300 MB and 20 seconds.
- The whole input is always read, so with more than a million states or so, a run can pass 2 GB. Reading a number with millions of digits isn't limited either.
