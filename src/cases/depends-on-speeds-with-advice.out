Rate law (v is the net release of P, and [E]t is the total enzyme)

           k1 k2 k-3 [S] - k-1 k-2 k-3 [P]
  v/[E]t = -------------------------------------------------------------
           k-3 (k-1 + k2) + k1 k-3 [S] + k-2 k-3 [P] + k3 (k-1 + k2) [I]

Share of the enzyme in each state

  E  = k-3 (k-1 + k2) / D
  ES = (k1 k-3 [S] + k-2 k-3 [P]) / D
  EI = k3 (k-1 + k2) [I] / D

  D  = k-3 (k-1 + k2) + k1 k-3 [S] + k-2 k-3 [P] + k3 (k-1 + k2) [I]

Limiting rate when P and I are plentiful

  There is none, since the rate depends on how P and I compare as they grow.

Kinetic constants for S

  There are none, since the rate isn't kcat [S] / (Km + [S]).
  For an initial rate, leave out a product with --without.

Kinetic constants for S when P and I are plentiful

  There are none, since the rate depends on how P and I compare as they grow.
  For an initial rate, leave out a product with --without.
