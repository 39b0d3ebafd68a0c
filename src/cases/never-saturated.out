Rate law (v is the net release of P, and [E]t is the total enzyme)

           k1 k-2 [A] [B]
  v/[E]t = --------------
           k-2 + k2 [I]

Share of the enzyme in each state

  E  = k-2 / D
  EI = k2 [I] / D

  D  = k-2 + k2 [I]

Limiting rate when A and B are plentiful

  There is none, since A and B never saturate the enzyme. The rate grows as

           k1 k-2 [A] [B]
  v/[E]t ~ --------------
           k-2 + k2 [I]
