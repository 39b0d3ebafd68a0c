Rate law (v is the net release of Q, and [E]t is the total enzyme)

           k1 k2 k3 k4 [A] [B]
  v/[E]t = ---------------------------------------------------------------------
           k1 k2 (k-3 + k4) [A] + k3 k4 (k-1 + k2) [B] + k1 k3 (k2 + k4) [A] [B]

Share of the enzyme in each state

  E  = k3 k4 (k-1 + k2) [B] / D
  EA = k1 k3 k4 [A] [B] / D
  F  = k1 k2 (k-3 + k4) [A] / D
  FB = k1 k2 k3 [A] [B] / D

  D  = k1 k2 (k-3 + k4) [A] + k3 k4 (k-1 + k2) [B] + k1 k3 (k2 + k4) [A] [B]

Limiting rate when B and A are plentiful

            k2 k4
  v/[E]t -> ---------
            (k2 + k4)

Limiting rate when A is plentiful

            k2 k3 k4 [B]
  v/[E]t -> --------------------------------
            k2 (k-3 + k4) + k3 (k2 + k4) [B]
