Rate law (v is the net release of P, and [E]t is the total enzyme)

           k1 k2 k-3 k-4 [S]
  v/[E]t = -----------------------
           k-3 k-4 (k-1 + k2)
           + k1 k-3 k-4 [S]
           + k3 k-4 (k-1 + k2) [I]
           + k-3 k4 (k-1 + k2) [J]

Share of the enzyme in each state

  E  = k-3 k-4 (k-1 + k2) / D
  ES = k1 k-3 k-4 [S] / D
  EI = k3 k-4 (k-1 + k2) [I] / D
  EJ = k-3 k4 (k-1 + k2) [J] / D

  D  = k-3 k-4 (k-1 + k2)
       + k1 k-3 k-4 [S]
       + k3 k-4 (k-1 + k2) [I]
       + k-3 k4 (k-1 + k2) [J]

Limiting rate when I and J are plentiful

  v/[E]t -> 0

Kinetic constants for S

  v/[E]t = kcat [S] / (Km + [S])

  kcat = k2

       k-3 k-4 (k-1 + k2) + k3 k-4 (k-1 + k2) [I] + k-3 k4 (k-1 + k2) [J]
  Km = ------------------------------------------------------------------
       k1 k-3 k-4

            k1 k2 k-3 k-4
  kcat/Km = ------------------------------------------------------------------
            k-3 k-4 (k-1 + k2) + k3 k-4 (k-1 + k2) [I] + k-3 k4 (k-1 + k2) [J]

  I is a competitive inhibitor

        k-3 k-4 + k-3 k4 [J]
  Kic = --------------------
        k3 k-4

  J is a competitive inhibitor

        k-3 k-4 + k3 k-4 [I]
  Kic = --------------------
        k-3 k4

Kinetic constants for S when I and J are plentiful

  There are none, since the rate isn't kcat [S] / (Km + [S]).
