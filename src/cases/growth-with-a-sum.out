Rate law (v is the net release of P, and [E]t is the total enzyme)

           k1 k2 [A] [B]
  v/[E]t = ---------------
           k1 [A] + k2 [B]

Share of the enzyme in each state

  E = k2 [B] / D
  F = k1 [A] / D

  D = k1 [A] + k2 [B]

Limiting rate when A and B are plentiful

  There is none, since A and B never saturate the enzyme. The rate grows as

           k1 k2 [A] [B]
  v/[E]t ~ ---------------
           k1 [A] + k2 [B]
