With [Q] = 0

Rate law (v is the net release of P, and [E]t is the total enzyme)

           k1 k2 k3 k4 [A] [B]
  v/[E]t = -------------------------
           k-1 k4 (k-2 + k3)
           + k1 k4 (k-2 + k3) [A]
           + k2 k3 k4 [B]
           + k-1 k-2 k-3 [P]
           + k1 k2 (k3 + k4) [A] [B]
           + k1 k-2 k-3 [A] [P]
           + k1 k2 k-3 [A] [B] [P]

Share of the enzyme in each state

  E   = (k-1 k4 (k-2 + k3) + k2 k3 k4 [B] + k-1 k-2 k-3 [P]) / D
  EA  = (k1 k4 (k-2 + k3) [A] + k1 k-2 k-3 [A] [P]) / D
  EAB = (k1 k2 k4 [A] [B] + k1 k2 k-3 [A] [B] [P]) / D
  EQ  = k1 k2 k3 [A] [B] / D

  D   = k-1 k4 (k-2 + k3)
        + k1 k4 (k-2 + k3) [A]
        + k2 k3 k4 [B]
        + k-1 k-2 k-3 [P]
        + k1 k2 (k3 + k4) [A] [B]
        + k1 k-2 k-3 [A] [P]
        + k1 k2 k-3 [A] [B] [P]

Limiting rate when B is plentiful

            k1 k3 k4 [A]
  v/[E]t -> -----------------------------------------
            k3 k4 + k1 (k3 + k4) [A] + k1 k-3 [A] [P]

Kinetic constants for A

  v/[E]t = kcat [A] / (Km + [A])

         k2 k3 k4 [B]
  kcat = ---------------------------------------------------------------
         k4 (k-2 + k3) + k2 (k3 + k4) [B] + k-2 k-3 [P] + k2 k-3 [B] [P]

       k-1 k4 (k-2 + k3) + k2 k3 k4 [B] + k-1 k-2 k-3 [P]
  Km = --------------------------------------------------
       k1 k4 (k-2 + k3)
       + k1 k2 (k3 + k4) [B]
       + k1 k-2 k-3 [P]
       + k1 k2 k-3 [B] [P]

            k1 k2 k3 k4 [B]
  kcat/Km = --------------------------------------------------
            k-1 k4 (k-2 + k3) + k2 k3 k4 [B] + k-1 k-2 k-3 [P]

  B affects the rate, but isn't a linear inhibitor

  P is a mixed inhibitor

        k-1 k4 (k-2 + k3) + k2 k3 k4 [B]
  Kic = --------------------------------
        k-1 k-2 k-3

        k4 (k-2 + k3) + k2 (k3 + k4) [B]
  Kiu = --------------------------------
        k-2 k-3 + k2 k-3 [B]

Kinetic constants for A when B is plentiful

  v/[E]t = kcat [A] / (Km + [A])

         k3 k4
  kcat = -------------------
         (k3 + k4) + k-3 [P]

       k3 k4
  Km = -------------------------
       k1 (k3 + k4) + k1 k-3 [P]

  kcat/Km = k1

  P is an uncompetitive inhibitor

        (k3 + k4)
  Kiu = ---------
        k-3
