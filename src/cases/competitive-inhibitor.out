Rate law (v is the net release of P, and [E]t is the total enzyme)

           k1 k2 k-3 [S]
  v/[E]t = -----------------------------------------------
           k-3 (k-1 + k2) + k1 k-3 [S] + k3 (k-1 + k2) [I]

Share of the enzyme in each state

  E  = k-3 (k-1 + k2) / D
  ES = k1 k-3 [S] / D
  EI = k3 (k-1 + k2) [I] / D

  D  = k-3 (k-1 + k2) + k1 k-3 [S] + k3 (k-1 + k2) [I]

Limiting rate when S is plentiful

  v/[E]t -> k2

Limiting rate when I is plentiful

  v/[E]t -> 0

Kinetic constants for S

  v/[E]t = kcat [S] / (Km + [S])

  kcat = k2

       k-3 (k-1 + k2) + k3 (k-1 + k2) [I]
  Km = ----------------------------------
       k1 k-3

            k1 k2 k-3
  kcat/Km = ----------------------------------
            k-3 (k-1 + k2) + k3 (k-1 + k2) [I]

  I is a competitive inhibitor

        k-3
  Kic = ---
        k3
