# The product can bind again, so there's no kcat or Km until it's left out with --without P.
states: E, ES, EI
product: P
E + S <-> ES    : k1, k-1
ES    <-> E + P : k2, k-2
E + I <-> EI    : k3, k-3
