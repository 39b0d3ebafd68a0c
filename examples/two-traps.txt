# This is refused: the enzyme may end up in either of two places, and can't leave them.
states: E, ES, EI, X, Y
E + S <-> ES : k1, k-1
ES -> E + P  : k2
E + I -> EI  : k3
ES -> X      : k4
X <-> Y      : k5, k-5
