# Reviews

## 2027-01-09, of 1f06f29
One bug, which is a needless refusal. No wrong formula and no panic was found.

### What I tried
- About 45,000 random mechanisms of one to six states, each with every list of its substances, `--vary` for each, and often `--without`. A separate solver in exact fractions checked the printed law, shares, limits, kinetic constants and inhibitors, and SymPy checked the shorter ratios for lowest terms. Three raised an alarm, and all three passed when checked again with larger numbers.
- About 75 textbook mechanisms of up to 25 states (random bi-bi and ter, pH, modifiers, concerted and cooperative sites), and 4,875 variants with factors on their constants. These were only checked for time and refusal.
- The five "solved" sizes in README.md's table, each with a list and `--vary`, a list of 30 substrates, and a million states with two trapped groups. All kept to the limits.
- Charges and signs in names, odd lists, a mechanism given twice, the output fed back in, a folder for a file, and a full or closed output. Each was read rightly or reported.

### Bug: an eight-state dimer is "too large", unless its lines are in another order
This is a concerted dimer with two identical sites, and no options:

    states: R, Ra, Rb, Rab, T, Ta, Tb, Tab
    product: P
    R + S <-> Ra : k1, k-1
    R + S <-> Rb : k1, k-1
    Ra + S <-> Rab : k1, k-1
    Rb + S <-> Rab : k1, k-1
    Ra <-> R + P : k2, k-2
    Rb <-> R + P : k2, k-2
    Rab <-> Ra + P : k2, k-2
    Rab <-> Rb + P : k2, k-2
    T + S <-> Ta : k1, c*k-1
    T + S <-> Tb : k1, c*k-1
    Ta + S <-> Tab : k1, c*k-1
    Tb + S <-> Tab : k1, c*k-1
    Ta <-> T + P : k2, k-2
    Tb <-> T + P : k2, k-2
    Tab <-> Ta + P : k2, k-2
    Tab <-> Tb + P : k2, k-2
    R <-> T : kt, kr
    Ra <-> Ta : c*kt, kr
    Rb <-> Tb : c*kt, kr
    Rab <-> Tab : c*c*kt, kr

**The right answer** is its derivation, with exit 0. SPEC.md asks for small mechanisms to be solved, NOTES.md says that lines may come in any order, and README.md counts on a small mechanism not being called too large. With the last four lines moved up to follow `product: P`, the same program derives it in 0.5 s and 82 MB, and prints 34 KB. Written as six states, one for each number of sites filled, it takes under 0.1 s and 13 MB. That law matched an exact solution of these eight states at five random sets of values.

**The program** takes 1 GB in 2 s, and exits with 4: `the mechanism is too large: its formulas would take too much memory`. Eight random orders of the steps were all refused too. Nothing tells a student that another order would work.

It isn't a lone case. 145 of the 4,875 variants were refused, all of them dimers of eight or nine states. The slowest refusal took 112 s, for nine states. NOTES.md warns only of some mechanisms with a dozen states, and README.md allows that the working can be long, but neither would lead a student to expect this.

### Known gaps, for the owner to decide
Each is as NOTES.md or README.md says, and exits with 0.
- **"Grows as" can hide a rate that goes either way.** With `states: E`, `product: P`, `E + A -> E + P : k1`, `E + B -> E + P : k2` and `E + B + P -> E : k3`, `-p A,B` says that the rate grows as k1 [A] + k2 [B] - k3 [P] [B]. If k3 [P] > k2, it really depends on how A and B compare, and can stay at zero. The output has no caveat.
- **The reverse can happen too.** With `states: E`, `product: P`, `E + P + P -> E + P + P + P : k`, `E + B + B -> E + P : k` and `E + B + P -> E : k`, the rate is k ([P]^2 - [P] [B] + [B]^2), which is unbounded at all speeds. `-p B,P` says that it depends on how they compare. A student is unlikely to meet this.
- **A step that's written twice counts twice, with no warning.** `E + S <-> ES : k1, k-1` and `ES -> E + S : k-1` put 2 k-1 in the law. That's an easy slip in a long mechanism.
- **Two that an earlier ticket settled.** `ES -> E + P : a+2*b` gives the limit `a+2 b`, which looks like a sum and isn't. And if the product is forgotten, as in `ES -> E : k2`, then `EI <-> E + I` makes I the product, and the rate is 0.

## 2027-01-09, a second look, of e2374c5
Three more needless refusals. None of them is as likely to be met as the dimer above, which is still open. No wrong formula and no panic was found.

### What I tried
The first review checked values only up to six states, so I looked above that, and at numbers for constants, symmetry and the order of the states.
- About 139,000 generated mechanisms of 4 to 14 states, with lists, `--vary` and often `--without`. They were sparse random ones with named, shared or numeric constants, catalytic cycles with a modifier's site, and ones with two or three identical branches. A separate solver in exact fractions checked the law, shares, limits, kinetic constants and inhibitors, and a separate search checked the groups of the 18,000 that were trapped. I didn't check for lowest terms.
- 18 of those raised an alarm. 15 passed with more speeds, more digits or other values, and three are the gap at the end of this review.
- Families of up to 64 states, each with its states in three orders: rival substrates, many inhibitors, a polymerase, proofreading, pH, trees, independent sites and concerted ladders. Every derivation under 1 MB was checked in the same way.
- README.md's five "solved" sizes with their lines shuffled, and the small ones with reversible release or an inhibitor. No run that I measured passed 1.2 GB or two minutes.
- About 90 odd inputs and options, such as subscripts, pasted minus signs, decimals, other arrows, UTF-16 and joined options. Also a link, a looped link, a slow pipe, a closed input, a single core, and examples/ping-pong.txt cut short at each byte. None led to a wrong answer.

### Bug: seven states with four constants are "too large", unless their lines are in another order
This looks like the dimer's bug, but it's smaller and has no factor such as `c`, so a fix should be tried on both. There are no options:

    states: E, Xa, Xb, Ya, Yb, Za, Zb
    product: P
    Za + S <-> E + P : k1, k-1
    Zb + S <-> E + P : k1, k-1
    Za + B <-> Xb : 2*k2, k-2
    Zb + B <-> Xa : 2*k2, k-2
    E + S <-> Ya : 2*k1, k-1
    E + S <-> Yb : 2*k1, k-1
    Za + S <-> Ya : k2, k-2
    Zb + S <-> Yb : k2, k-2
    E + S <-> Xa : k2, k-2
    E + S <-> Xb : k2, k-2
    Ya + B <-> Zb : k1, k-1
    Yb + B <-> Za : k1, k-1
    Xa + S <-> Ya + P : k2, k-2
    Xb + S <-> Yb + P : k2, k-2

**The right answer** is its derivation, with exit 0. NOTES.md says that lines may come in any order, and README.md solves seven states even when all of them lead to each other. With the first two steps moved to the end, the program derives it in 0.03 s and 13 MB, and prints 6 KB. That matched the exact solver at five sets of values.

**The program** takes 800 MB and 20 to 30 s, and exits with 4: `its formulas would take too much memory`.

It's rare. Four of 76,000 mechanisms with identical branches were refused, all of seven states, and each was derived in some other order.

### Bug: a constant of 2147483647 can make a small mechanism "too large"
That's the largest 32-bit integer, which someone might write for a step that's all but instant. There are no options:

    states: E0, E1, E2, E3, E4, E5, E6
    product: P
    E0 <-> E1 + Q : 1, 1
    E3 + I <-> E4 + P : 1, 1
    E1 + B <-> E3 : 2147483647, 1
    E6 + B <-> E4 + Q : 2147483647, 2
    E0 <-> E1 : 1, 1
    E5 + I <-> E6 + P : 2, 1
    E1 + I <-> E2 : 1, 1
    E2 <-> E5 : 1, 1
    E6 + I <-> E0 + P : 2147483647, 1

**The right answer** is its derivation, with exit 0, since README.md allows any whole number. With 2147483646 or 2147483648 in those three places, it's derived in 3 ms as 9 KB, which matched the exact solver.

**The program** works for 50 s, and exits with 4: `its formulas would take too long to work out`.

I put that number in on purpose, and a student is unlikely to. Of 37,000 sparse mechanisms, 24 took over 8 s. All 24 had it, and all took milliseconds with 2147483646. Five textbook mechanisms with it as any one constant weren't affected.

### Bug: README.md's 250 identical sites are only solved with the states in some orders
This is the least of the three. The states are E0 to E250. For each i from 0 to 249, with j = i + 1 and n = 250 - i, the steps are `Ei + S <-> Ej : n*a, j*b` and `Ej -> Ei + P : j*c`. The `states:` line is shuffled, by Python's `random.Random(1).sample(states, 251)`.

**The right answer** is its derivation, since README.md's table lists it as solved. With the states in rising, falling or alphabetical order, it takes under 9 s and 780 MB.

**The program** takes 1.2 GB and 61 s, and exits with 4: `its formulas would take too much memory`. Two other shuffles were refused too. A shuffle of 200 sites was solved.

### Known gap, for the owner to decide
The first review's second gap doesn't need two molecules on a side. Three mechanisms of five or six states, with at most one on each side, were said to depend on how the listed substances compare. At the values that I drew, their rates fell without bound at all the speeds that I tried. In one, the numerator leads with -[P] (a [S]^2 - b [S] [P] + c [P]^2), so whether the sentence is true turns on the constants. That's as NOTES.md says, and all three were contrived.
