Rate law (v is the net release of P, and [E]t is the total enzyme)

           k1 k2 [S] - k-1 k-2 [P]
  v/[E]t = -----------------------------
           (k-1 + k2) + k1 [S] + k-2 [P]

Share of the enzyme in each state

  E  = (k-1 + k2) / D
  ES = (k1 [S] + k-2 [P]) / D

  D  = (k-1 + k2) + k1 [S] + k-2 [P]

Limiting rate when S is plentiful

  v/[E]t -> k2

Limiting rate when P is plentiful

  v/[E]t -> - k-1

Kinetic constants for S

  There are none, since the rate isn't kcat [S] / (Km + [S]).
  For an initial rate, leave out a product with --without.
