Rate law (v is the net release of P, and [E]t is the total enzyme)

           k1 kcat k-3 [S]
  v/[E]t = -------------------------------------------------------------------
           k-3 (k-1 + kcat) + k1 k-3 [S] + k3 (k-1 + kcat) [I] + k1 k3 [S] [I]

Share of the enzyme in each state

  E   = k-3 (k-1 + kcat) / D
  ES  = k1 k-3 [S] / D
  EI  = k3 (k-1 + kcat) [I] / D
  ESI = k1 k3 [S] [I] / D

  D   = k-3 (k-1 + kcat) + k1 k-3 [S] + k3 (k-1 + kcat) [I] + k1 k3 [S] [I]

Limiting rate when S is plentiful

            kcat k-3
  v/[E]t -> ------------
            k-3 + k3 [I]

Limiting rate when I is plentiful

  v/[E]t -> 0

Kinetic constants for S

  v/[E]t = kcat' [S] / (Km + [S])

          kcat k-3
  kcat' = ------------
          k-3 + k3 [I]

       (k-1 + kcat)
  Km = ------------
       k1

             k1 kcat k-3
  kcat'/Km = --------------------------------------
             k-3 (k-1 + kcat) + k3 (k-1 + kcat) [I]

  I is a noncompetitive inhibitor

        k-3
  Kic = ---
        k3

        k-3
  Kiu = ---
        k3

Kinetic constants for I

  There are none, since the rate isn't kcat' [I] / (Km + [I]).
