# Two substrates bind in order, and two products leave in order.
states: E, EA, EAB, EQ
product: P
E + A  <-> EA     : k1, k-1
EA + B <-> EAB    : k2, k-2
EAB    <-> EQ + P : k3, k-3
EQ     <-> E + Q  : k4, k-4
