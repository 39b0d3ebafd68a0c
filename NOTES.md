# Notes

## Open questions
- **Which rate is "the rate"?** SPEC.md doesn't say. It's the net rate at which one substance, the product, is released, for each unit of enzyme.
- **Is a state that drains away a reason to refuse?** No. If there's only one trapped group, there's a single steady state, and every state outside that group has a share of 0.
- **Does "terms cancel only when their symbols and powers match" forbid reducing a ratio?** It's taken to be about sums. A factor that divides both sides of a ratio exactly is still removed, so that a limit reads `k2` and not `k1 k2 / k1`.
- **Should the product always have to be named?** It's inferred if just one substance stands to the right of an arrow, and the heading says which. If P is left out and an inhibitor is written as `EI <-> E + I`, that's I, with a rate of 0.

## Rules that must always hold
1. The shares add up to exactly one, whatever the constants and concentrations are.
2. The shares satisfy every balance equation exactly: as much enzyme enters each state as leaves it.
3. No term is lost or made up. Terms combine or cancel only when their symbols and powers match.
4. The rate law is the net rate at which those shares release the product.
5. The limiting rate is what the rate law tends to as the chosen substance grows.
6. A mechanism with no single steady state is refused, with its trapped groups shown, however large it is. Any other is solved, with one exception: it's refused if it's too large (README.md has the limit).
7. A line that can't be understood is reported, and never skipped or guessed at.
8. No name stands for more than one of a state, a substance and a constant.
9. Every substance that's asked about gets its limit, or the command says why not.

## Other rules
- Every constant and concentration is taken to be above zero, so every step that's written can happen.
- A state with no steps to or from another is a trapped group of its own.
- Two steps between the same states both count, even if they're written alike. A step may also lead from a state to itself.
- The rate law and each limit are in lowest terms. The shares keep one denominator, and lose only the factors that they all have.
- That denominator is called D, with primes added if a state or a constant has that name.
- If the rate grows without bound, the output says so, and gives what it grows as. At values that make that formula zero, the rate grows more slowly, or not at all. A negative rate means that the product is being used up.
- Lines may come in any order, and there may be several `states:` lines. Only the first mistake found is reported.
- A line ends with LF or CR LF. Any other line break that has text on both sides, such as a lone CR or U+2028, is a mistake, even in a comment.
- Names start with a letter, and are compared exactly, so case matters and the micro sign isn't a Greek mu. They may have digits, `_` and `'`. A state or a substance may also have `*`, `.`, `·` and `-`, and end with plus signs.
- `<=>` and `⇌` mean the same as `<->`, and `→` the same as `->`.
- Output is wrapped between terms at 80 columns. A longer term isn't split.
