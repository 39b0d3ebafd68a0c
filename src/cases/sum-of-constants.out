Rate law (v is the net release of P, and [E]t is the total enzyme)

           k1 (ka + 2 kb) [S]
  v/[E]t = --------------------------
           (k-1 + ka + 2 kb) + k1 [S]

Share of the enzyme in each state

  E  = (k-1 + ka + 2 kb) / D
  ES = k1 [S] / D

  D  = (k-1 + ka + 2 kb) + k1 [S]

Limiting rate when S is plentiful

  v/[E]t -> (ka + 2 kb)
