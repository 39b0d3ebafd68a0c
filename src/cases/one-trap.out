Rate law (v is the net release of P, and [E]t is the total enzyme)

  v/[E]t = 0

Share of the enzyme in each state

  E  = 0
  ES = 0
  EI = 1 / D

  D  = 1

Limiting rate when S is plentiful

  v/[E]t -> 0

Limiting rate when I is plentiful

  v/[E]t -> 0
