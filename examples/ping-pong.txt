# The first product leaves before the second substrate binds.
states: E, EA, F, FB
product: Q
E + A <-> EA : k1, k-1
EA -> F + P  : k2
F + B <-> FB : k3, k-3
FB -> E + Q  : k4
