# The inhibitor I binds only to the free enzyme, so enough S overcomes it.
states: E, ES, EI
E + S <-> ES : k1, k-1
ES -> E + P  : k2
E + I <-> EI : k3, k-3
