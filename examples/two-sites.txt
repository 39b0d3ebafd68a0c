# Two sites that don't affect each other. The law reduces to twice that of one site.
states: E, ES, ES2
E + S  <-> ES  : 2*k1, k-1
ES + S <-> ES2 : k1, 2*k-1
ES  -> E + P   : k2
ES2 -> ES + P  : 2*k2
