Rate law (v is the net release of P, and [E]t is the total enzyme)

           k1 kcat Kic' [S]
  v/[E]t = ----------------------------------------------------
           Kic' (Km + kcat) + k1 Kic' [S] + Kic (Km + kcat) [I]

Share of the enzyme in each state

  E  = Kic' (Km + kcat) / D'
  D  = k1 Kic' [S] / D'
  EI = Kic (Km + kcat) [I] / D'

  D' = Kic' (Km + kcat) + k1 Kic' [S] + Kic (Km + kcat) [I]

Limiting rate when S is plentiful

  v/[E]t -> kcat

Limiting rate when I is plentiful

  v/[E]t -> 0

Kinetic constants for S

  v/[E]t = kcat' [S] / (Km' + [S])

  kcat' = kcat

        Kic' (Km + kcat) + Kic (Km + kcat) [I]
  Km' = --------------------------------------
        k1 Kic'

              k1 kcat Kic'
  kcat'/Km' = --------------------------------------
              Kic' (Km + kcat) + Kic (Km + kcat) [I]

  I is a competitive inhibitor

          Kic'
  Kic'' = ----
          Kic
