# ratelaw

Derives an enzyme's steady rate law from its mechanism, as an exact ratio of polynomials with the terms collected by concentration. It also gives each state's share of the enzyme, and the limiting rate when a substance is plentiful.

`stet build` writes the program to tmp/main. Given this file,

    states: E, ES
    E + S <-> ES : k1, k-1
    ES -> E + P  : k2

`tmp/main examples/michaelis-menten.txt --plentiful S` prints

    Rate law (v is the net release of P, and [E]t is the total enzyme)

               k1 k2 [S]
      v/[E]t = -------------------
               (k-1 + k2) + k1 [S]

    Share of the enzyme in each state

      E  = (k-1 + k2) / D
      ES = k1 [S] / D

      D  = (k-1 + k2) + k1 [S]

    Limiting rate when S is plentiful

      v/[E]t -> k2

Without `--plentiful`, there's a limit for each substance that binds, taken one at a time. Without a file, it reads standard input. examples/ has more mechanisms.

A mechanism with no single steady state is refused. `tmp/main examples/two-traps.txt` prints

    ratelaw: no single steady state: the enzyme can't leave any of these groups of states
      group 1: EI
      group 2: X, Y

The exit code is 1 for such a mechanism, 2 for a mistake in the input or the options, and 3 if the output couldn't be written.

## Writing a mechanism

| Line | Meaning |
|-|-|
| `states: E, EA, E*` | The enzyme's states. Any other name in a step is a substance. |
| `E + A <-> EA : k1, k-1` | A reversible step, with its forward and backward constants. |
| `EA -> E* + NAD+ : k2` | A one-way step. For an initial rate, write each product's release this way. |
| `E* + S + S -> E : 2*a*k1` | Two molecules bind, and the constant is a product of names and whole numbers. |
| `product: NAD+` | The substance whose net release is the rate. It's needed if more than one stands to the right of an arrow. |
| `# text` | A comment, which can also follow any line. |

Each side of a step has exactly one state. A name that's used twice is the same constant or substance.

There's no limit on size, but formulas grow quickly. Seven states that all lead to each other give 117,649 terms in about a second. Sixteen states, in a grid or as four different binding sites, take about a minute and up to 7 GB of memory.

## How sure it is

Proved:
- Sums and products of polynomials are exact. Terms combine or cancel only when their symbols and powers match, and those that match always combine.
- The shares add up to one, as an identity.
- The rate law equals the net release of the product at those shares, wherever their denominator isn't zero.
- No step leaves a group that's found to be trapped, and a mechanism is refused exactly when the number of groups found isn't one. That all of them are found is only tested.

Checked on every run, with that proved arithmetic. If a check fails, the program stops and prints no formula:
- The shares satisfy every state's balance equation, as an identity, and their denominator isn't the zero polynomial.
- A factor that's canceled from a ratio multiplies back to what it was taken from. The proof about the rate law relies on this check.

Only tested:
- Reading the mechanism, and writing the formulas. Tests read the printed formulas back, and compare their values with a separate model that uses King and Altman's diagrams.
- The limiting rates, that no share is negative, that the rate law and its limits are in lowest terms, and that the solver always finds an answer that passes the checks.
