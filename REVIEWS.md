# Reviews

## 2027-01-09, of 1f06f29
One bug, which is a needless refusal. No wrong formula and no panic was found.

### What I tried
- About 45,000 random mechanisms of one to six states, each with every list of its substances, `--vary` for each, and often `--without`. A separate solver in exact fractions checked the printed law, shares, limits, kinetic constants and inhibitors, and SymPy checked the shorter ratios for lowest terms. Three raised an alarm, and all three passed when checked again with larger numbers.
- About 75 textbook mechanisms of up to 25 states (random bi-bi and ter, pH, modifiers, concerted and cooperative sites), and 4,875 variants with factors on their constants. These were only checked for time and refusal.
- The five "solved" sizes in README.md's table, each with a list and `--vary`, a list of 30 substrates, and a million states with two trapped groups. All kept to the limits.
- Charges and signs in names, odd lists, a mechanism given twice, the output fed back in, a folder for a file, and a full or closed output. Each was read rightly or reported.

### Bug: an eight-state dimer is "too large", unless its lines are in another order
This is a concerted dimer with two identical sites, and no options:

    states: R, Ra, Rb, Rab, T, Ta, Tb, Tab
    product: P
    R + S <-> Ra : k1, k-1
    R + S <-> Rb : k1, k-1
    Ra + S <-> Rab : k1, k-1
    Rb + S <-> Rab : k1, k-1
    Ra <-> R + P : k2, k-2
    Rb <-> R + P : k2, k-2
    Rab <-> Ra + P : k2, k-2
    Rab <-> Rb + P : k2, k-2
    T + S <-> Ta : k1, c*k-1
    T + S <-> Tb : k1, c*k-1
    Ta + S <-> Tab : k1, c*k-1
    Tb + S <-> Tab : k1, c*k-1
    Ta <-> T + P : k2, k-2
    Tb <-> T + P : k2, k-2
    Tab <-> Ta + P : k2, k-2
    Tab <-> Tb + P : k2, k-2
    R <-> T : kt, kr
    Ra <-> Ta : c*kt, kr
    Rb <-> Tb : c*kt, kr
    Rab <-> Tab : c*c*kt, kr

**The right answer** is its derivation, with exit 0. SPEC.md asks for small mechanisms to be solved, NOTES.md says that lines may come in any order, and README.md counts on a small mechanism not being called too large. With the last four lines moved up to follow `product: P`, the same program derives it in 0.5 s and 82 MB, and prints 34 KB. Written as six states, one for each number of sites filled, it takes under 0.1 s and 13 MB. That law matched an exact solution of these eight states at five random sets of values.

**The program** takes 1 GB in 2 s, and exits with 4: `the mechanism is too large: its formulas would take too much memory`. Eight random orders of the steps were all refused too. Nothing tells a student that another order would work.

It isn't a lone case. 145 of the 4,875 variants were refused, all of them dimers of eight or nine states. The slowest refusal took 112 s, for nine states. NOTES.md warns only of some mechanisms with a dozen states, and README.md allows that the working can be long, but neither would lead a student to expect this.

### Known gaps, for the owner to decide
Each is as NOTES.md or README.md says, and exits with 0.
- **"Grows as" can hide a rate that goes either way.** With `states: E`, `product: P`, `E + A -> E + P : k1`, `E + B -> E + P : k2` and `E + B + P -> E : k3`, `-p A,B` says that the rate grows as k1 [A] + k2 [B] - k3 [P] [B]. If k3 [P] > k2, it really depends on how A and B compare, and can stay at zero. The output has no caveat.
- **The reverse can happen too.** With `states: E`, `product: P`, `E + P + P -> E + P + P + P : k`, `E + B + B -> E + P : k` and `E + B + P -> E : k`, the rate is k ([P]^2 - [P] [B] + [B]^2), which is unbounded at all speeds. `-p B,P` says that it depends on how they compare. A student is unlikely to meet this.
- **A step that's written twice counts twice, with no warning.** `E + S <-> ES : k1, k-1` and `ES -> E + S : k-1` put 2 k-1 in the law. That's an easy slip in a long mechanism.
- **Two that an earlier ticket settled.** `ES -> E + P : a+2*b` gives the limit `a+2 b`, which looks like a sum and isn't. And if the product is forgotten, as in `ES -> E : k2`, then `EI <-> E + I` makes I the product, and the rate is 0.
