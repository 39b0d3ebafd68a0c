# ratelaw

ratelaw is a command for biochemistry students who would otherwise derive an enzyme's rate law by hand. You list the enzyme's states and the steps between them, and it prints the steady rate as an exact ratio of polynomials, with the terms collected by concentration. It also gives each state's share of the enzyme, the limiting rate when one substance or several are plentiful, and kcat, Km and inhibition constants.

The main rules are proved or are checked on every run, while some others are only tested. [What you can rely on](#what-you-can-rely-on) says which is which.

## Deriving a rate law

Run `stet build` in this folder, which writes the program to tmp/main. The file examples/michaelis-menten.txt has this mechanism:

    states: E, ES
    E + S <-> ES : k1, k-1
    ES -> E + P  : k2

The command `tmp/main examples/michaelis-menten.txt --plentiful S` prints

    Rate law (v is the net release of P, and [E]t is the total enzyme)

               k1 k2 [S]
      v/[E]t = -------------------
               (k-1 + k2) + k1 [S]

    Share of the enzyme in each state

      E  = (k-1 + k2) / D
      ES = k1 [S] / D

      D  = (k-1 + k2) + k1 [S]

    Limiting rate when S is plentiful

      v/[E]t -> k2

The rate is the net release of one substance, the product, for each unit of enzyme. A negative rate means that the product is being used up. If you name no file, the command reads standard input. There are more mechanisms to try in examples/.

## Writing a mechanism

A mechanism is a text file with these kinds of line.

| Line | Meaning |
|-|-|
| `states: E, EA, E*` | This lists the enzyme's states. Any other name in a step is a substance. |
| `E + A <-> EA : k1, k-1` | This is a reversible step, with its forward and backward constants. |
| `EA -> E* + NAD+ : k2` | This is a one-way step. For an initial rate, write each product's release this way, or use `--without`. |
| `E* + S + S -> E : 2*a*k1` | Two molecules bind, and the constant is a product of names and whole numbers. |
| `product: NAD+` | This names the substance whose net release is the rate. It's needed unless exactly one substance stands to the right of an arrow, which is then taken to be the product. |
| `# text` | This is a comment, which can also follow any line. |

Each side of a step has exactly one state. A name that's used twice is the same constant or substance. Write only the constant after the colon, since the command multiplies it by the concentrations: `k1*S` is refused if S is a substance or a state.

A sum of constants is written as two steps, one for each term. In a constant's name, all that may stand before a sign is one letter and any `_` or `'` after it, and a digit has to follow. So `k-1`, `k+2`, `k_-1`, `k'-1` and `k-1a` are names, while `ka+2`, `ka+2kb` and `kcat-1` are mistakes. Note that `k+2*a` is `k+2` times `a`, and not a sum.

## Limiting rates

`--plentiful S`, or `-p S`, gives the limiting rate when S is plentiful. If S never saturates the enzyme, the section says so, and gives what the rate grows as. The option may be repeated, and a name that isn't a substance is a mistake. Each substance or list gets one limit, in the order in which they're first given. Without the option, there's a limit for each substance that binds.

`--plentiful` also takes a list, with commas between the names. `tmp/main examples/ping-pong.txt -p A,B` ends with Vmax:

    Limiting rate when A and B are plentiful

                k2 k4
      v/[E]t -> ---------
                (k2 + k4)

That's what the rate tends to as all of them grow, in whatever order and at whatever speeds. There may be no such value, as when a substrate competes with an inhibitor. Then the rest is printed as usual, the exit code is still 0, and `tmp/main examples/competitive-inhibition.txt -p S,I` ends with

    Limiting rate when S and I are plentiful

      There is none, since the rate depends on how S and I compare as they grow.

If they never saturate the enzyme, the section gives what the rate grows as, which holds wherever that formula's terms don't cancel.

Spaces around a name are ignored, whether it's alone or in a list, and an empty name is a mistake. A name counts once in its list, and lists with the same names count once, where and as they were first given.

## Initial rates and kinetic constants

`--without X` sets [X] to zero, so no step that binds X can happen, though that step's other direction stays. `--vary S` gives kcat, Km and kcat/Km for S, and says what each other substance in the rate does. The file examples/initial-rate.txt has this mechanism:

    states: E, ES, EI
    product: P
    E + S <-> ES    : k1, k-1
    ES    <-> E + P : k2, k-2
    E + I <-> EI    : k3, k-3

The command `tmp/main examples/initial-rate.txt --without P --vary S` begins with `With [P] = 0`. It prints the law, the shares and the limits for the steps that are left, and ends with

    Kinetic constants for S

      v/[E]t = kcat [S] / (Km + [S])

      kcat = k2

           k-3 (k-1 + k2) + k3 (k-1 + k2) [I]
      Km = ----------------------------------
           k1 k-3

                k1 k2 k-3
      kcat/Km = ----------------------------------
                k-3 (k-1 + k2) + k3 (k-1 + k2) [I]

      I is a competitive inhibitor

            k-3
      Kic = ---
            k3

If the rate doesn't have that form, with kcat and Km nonzero and free of [S], the section says that there are none, and the exit code is still 0. The constants may hold other concentrations, and kcat is negative if the product is being used up.

X is a linear inhibitor if each of Km/kcat and 1/kcat either doesn't depend on [X], or is its value at [X] = 0 times a factor from this table. Any other X, such as a second substrate or a partial inhibitor, "affects the rate, but isn't a linear inhibitor".

| Kind | Km/kcat is multiplied by | 1/kcat is multiplied by |
|-|-|-|
| competitive | 1 + [X]/Kic | |
| uncompetitive | | 1 + [X]/Kiu |
| mixed, or noncompetitive if Kic and Kiu are identical | 1 + [X]/Kic | 1 + [X]/Kiu |

With `--plentiful B` as well, S's section is followed by the same for B's limiting rate. So `tmp/main examples/ping-pong.txt --vary A -p B` gives A's constants at any [B], and then when B is plentiful. A list such as `-p B,C` gets a section in the same way, unless it has the varied substance in it. If its rate depends on how its substances compare, there are no constants, and the section gives that as the reason.

Both options take one name and may be repeated, and a name that's given twice counts once. It's a mistake to give a name that isn't a substance, or to leave out one that's also varied or plentiful.

## Refusals and exit codes

A mechanism with no single steady state is refused, and the command shows the groups of states that can trap the enzyme. For example, `tmp/main examples/two-traps.txt` prints

    ratelaw: no single steady state: the enzyme can't leave any of these groups of states
      group 1: EI
      group 2: X, Y

The exit code is 1 for such a mechanism, 2 for a mistake in the input or the options, 3 if the derivation couldn't be written, and 4 if the mechanism is too large. If a pipe's reader goes away, as `head` does, the command ends quietly with 141.

## The limit on size

Formulas grow quickly: seven states that all lead to each other give 117,649 terms. So the command counts the memory and the work that a derivation takes, and allows **1 GB and 90 billion steps** by that count. With names of ordinary length, that keeps a real run under 2 GB and within about two minutes, on a computer that does a step in about a nanosecond. Past either limit, it prints nothing on standard output, says that the mechanism is too large, and exits with 4.

The count depends on the input and the options alone, so a mechanism gets the same answer on every machine. It includes the limiting rates and the kinetic constants, so asking for fewer can help. What counts is the working, which can be far longer than the answer.

| Mechanism | Solved | Too large |
|-|-|-|
| States that all lead to each other, each step with its own constant | 7 states | 8 |
| Different sites that each make the product | 3 sites (8 states) | 4 |
| Identical sites, with a state for each way to fill them | 4 sites (16 states) | 5 |
| Identical sites, with a state for each number filled, as in examples/two-sites.txt | 250 sites | 300 |
| A ring of reversible steps, each with its own constants | 200 states | 250 |

The 250 identical sites are solved in any order of their lines and states, and so are dimers of eight or nine states whose two sites are identical. For other mechanisms, the order can still decide whether they're too large. The order of the states matters most: for a large one with many branches or loops, it can change the work tenfold. If yours is refused, list the free enzyme first, and then follow each branch or cycle in turn, so that states with a step between them stay close together. If that isn't enough, try another state first, or the steps in another order.

A mechanism with no single steady state has its groups shown however large it is. So reading a mechanism, leaving out steps and finding its groups aren't limited. For a million states, they take a few seconds and up to about 1.3 GB.

## What you can rely on

A rule that's **proved** holds for every mechanism, under the conditions that are given below. A rule that's **checked** is confirmed on every run, and the command would stop rather than print a formula that broke it. A rule that's **only tested** has held for the examples and the random mechanisms that were tried.

| Rule | How sure it is |
|-|-|
| No line of your mechanism is skipped. | It's proved. |
| No term is lost or made up in a sum or a product. | It's proved. |
| The shares add up to one. | It's proved. |
| The shares satisfy every balance equation. | It's checked. |
| The rate law is the net release of the product. | It's proved. |
| The limit for one substance is what the law tends to. | It's proved. |
| The limit for a list is what the law tends to. | It's only tested. |
| kcat, Km, Kic and Kiu give back the rate that they came from. | It's proved. |
| A rate that has such constants always gets them, and each inhibitor's kind is named rightly. | It's only tested. |
| A mechanism that's refused for its trapped groups has all of them found. | It's proved. |
| The formulas are in lowest terms. | It's only tested. |
| Each name and number is read as you meant it, and each result is printed as it was derived. | It's only tested. |
| A run keeps to 2 GB and about two minutes. | It's only tested. |

### What's proved

These conditions apply to all of the proofs.
- They start once a line or a list has been split into its names and numbers, and stop before a formula or a group is turned into text.
- They cover any run that passes the checks in the next section. Those about formulas apply unless the mechanism is refused as too large.
- Where they put in values for the constants and concentrations, those are whole numbers.
- They rely on the claims of Stet's own libraries, such as its big numbers and its graph search.

**The mechanism is read in full.** No line is skipped, unless it has only spaces or a comment. A line is what ends with LF or CR LF. The mechanism has exactly the states and steps that were written, and the product if a line names it. Each molecule and each constant counts as often as it's written. No name stands for more than one of a state, a substance and a constant.

**The arithmetic is exact.** That covers sums and products of polynomials. Terms combine or cancel only when their symbols and powers match, and those that match always combine.

**The shares add up to one, and the rate law follows from them.** The sum is an identity. The rate law equals the net release of the product at those shares, wherever their denominator isn't zero.

**One substance's limit is what the law tends to.** With enough of the substance, the law stays as near to the limit as you ask. If there's said to be none, the law's size passes any bound, and its ratio to what it grows as tends to one. This leaves out values at which the denominator's highest term in that substance is zero, or the numerator's if there's no limit.

**Leaving out a substance removes exactly the steps that bind it.** It keeps the states, the symbols and the product. What's said here of shares, laws and groups then holds for the steps that are left. Shares that balance those also balance all of the steps that were written, once its concentration is zero.

**kcat and Km give back their rate.** Put into their form, they give exactly the rate that they came from, at every [S], and kcat/Km is their quotient. They're found exactly when the rate is written as a [S] / (b + c [S]), with a, b and c nonzero and free of [S]. This leaves out values at which c is zero.

**Kic and Kiu give back Km/kcat and 1/kcat.** Put into their form, they give exactly those quantities. If an inhibitor lacks one of them, that quantity doesn't depend on [X]. They're found exactly when each of kcat/Km and kcat is either free of [X] or written as a / (b + c [X]), and at least one has [X]. This too leaves out values at which c is zero.

**The trapped groups are the right ones.** No step leaves a group, and each of its states leads to all the others, so it can't be split. Every state leads to some group, so none is missed, and no two groups overlap. A mechanism is refused for its groups exactly when there's no state that all of its states lead to, however large it is. The refusal holds those groups, and the exit code is 1.

**The options' names are looked up rightly.** Looking up the names given to `--plentiful`, `--without` or `--vary` finds exactly those substances, or fails if a name isn't a substance. No list is dropped or made up.

**Part of a derivation can't pass for all of it.** Nothing of it is printed until all of it has been worked out. If that fails because it's too large, the exit code is 4. If writing it fails, the exit code is 3, unless a closed pipe has already ended the command with 141.

### What's checked on every run

These checks use the proved arithmetic. If one fails, the program stops and prints no formula.
- The shares satisfy every state's balance equation, as an identity, and their denominator isn't the zero polynomial.
- A factor that's canceled from a ratio multiplies back to what it was taken from. The proofs about the rate law, its limits and the kinetic constants rely on this check.
- When a comparison for a list's limit needs a search, the search has to give evidence for its answer, and that evidence is checked.

### What's only tested

**A list's limit is only tested.** Tests work out the rate at huge concentrations, with several ratios of speeds. They check that the limit is what the law tends to, and that it's only said to have no finite limit when that's so. Just one comparison on the way is proved. Asked whether a product of concentrations, such as [A] [B], is outgrown by some others, the command says yes exactly when there are no speeds at which it keeps up with them all. Speeds here are powers, as when [A] grows as t^2 and [B] as t^3. Which terms are compared and dropped isn't proved.

**Reading the text is only tested.** That covers splitting a line into names and numbers, where a sign may stand in a name, and refusing an unusual line break. It also covers accepting every valid mechanism, and choosing the product if no line names it.

**Acting on the options is only tested.** Tests check that a list is split at its commas, that the chosen substances are left out, and that their limits and constants are printed once each and in order. They also check that a substance can't be both left out and asked about.

**Printing is only tested.** That covers passing each result on, and writing the formulas and the groups. Tests read the printed law, shares and limits back, and compare their values with a separate model that uses King and Altman's diagrams. They draw mechanisms of one to six states, with reversible lines, up to three molecules on a side and up to three constants in a rate.

**Lowest terms are only tested.** Tests check that the shares lose their common factors and are never negative, and that the rate law, its limits and the kinetic constants are in lowest terms. The search for a common factor works with remainders modulo a prime. All that's proved of it is that arithmetic on remainders below the prime gives another below it.

**Finding all of the kinetic constants is only tested.** The proofs go by how a ratio is written. So it takes lowest terms for every rate that equals kcat [S] / (Km + [S]) to get its constants, and every linear inhibitor its own. Writing the constants or the reason that there are none, choosing which substances to list and naming each inhibitor's kind are only tested too. Tests read them back, and compare them with a model that takes the printed rate at a few concentrations and draws straight lines through the results.

**The meaning of a refusal is only tested.** Having several trapped groups is the same as having no single steady state. That's a textbook result, which isn't proved here.

**Passing the checks is only tested.** There's no proof that the solver, the search for a common factor and the search for outgrown terms always find an answer that passes.

**The limit on size is only tested.** That a run keeps to 2 GB and two minutes, and that a small mechanism isn't called too large, depend on the counts of memory and work being near the real ones. test/large.sh and test/too_large.sh try a few mechanisms, and slow/growth.sh grows each of twenty kinds until it's refused. Other tests draw small dimers, identical branches and rows of states in shuffled orders, and numbers for a constant, and check how much work each takes. A test also draws budgets, and finds that the derivation is either whole or refused.
