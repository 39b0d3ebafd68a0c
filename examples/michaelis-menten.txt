# The enzyme binds its substrate, and releases the product.
states: E, ES
E + S <-> ES : k1, k-1
ES -> E + P  : k2
