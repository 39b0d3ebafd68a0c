Rate law (v is the net release of P, and [E]t is the total enzyme)

           k+1 k+2 a [S]
  v/[E]t = --------------------------------
           (k'-1 + k+2 a + k_-1a) + k+1 [S]

Share of the enzyme in each state

  E  = (k'-1 + k+2 a + k_-1a) / D
  ES = k+1 [S] / D

  D  = (k'-1 + k+2 a + k_-1a) + k+1 [S]

Limiting rate when S is plentiful

  v/[E]t -> k+2 a
