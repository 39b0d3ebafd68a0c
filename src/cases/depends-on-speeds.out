With [P] = 0, [Q] = 0

Rate law (v is the net release of P, and [E]t is the total enzyme)

           k1 k2 k3 k4 k-5 [A] [B]
  v/[E]t = -----------------------------
           k-1 k4 k-5 (k-2 + k3)
           + k1 k4 k-5 (k-2 + k3) [A]
           + k2 k3 k4 k-5 [B]
           + k1 k2 k-5 (k3 + k4) [A] [B]
           + k1 k4 k5 (k-2 + k3) [A] [I]

Share of the enzyme in each state

  E   = (k-1 k4 k-5 (k-2 + k3) + k2 k3 k4 k-5 [B]) / D
  EA  = k1 k4 k-5 (k-2 + k3) [A] / D
  EAB = k1 k2 k4 k-5 [A] [B] / D
  EQ  = k1 k2 k3 k-5 [A] [B] / D
  EAI = k1 k4 k5 (k-2 + k3) [A] [I] / D

  D   = k-1 k4 k-5 (k-2 + k3)
        + k1 k4 k-5 (k-2 + k3) [A]
        + k2 k3 k4 k-5 [B]
        + k1 k2 k-5 (k3 + k4) [A] [B]
        + k1 k4 k5 (k-2 + k3) [A] [I]

Limiting rate when B and I are plentiful

  There is none, since the rate depends on how B and I compare as they grow.

Kinetic constants for A

  v/[E]t = kcat [A] / (Km + [A])

         k2 k3 k4 k-5 [B]
  kcat = ---------------------------------------------------------------
         k4 k-5 (k-2 + k3) + k2 k-5 (k3 + k4) [B] + k4 k5 (k-2 + k3) [I]

       k-1 k4 k-5 (k-2 + k3) + k2 k3 k4 k-5 [B]
  Km = ------------------------------------------------------------------------
       k1 k4 k-5 (k-2 + k3) + k1 k2 k-5 (k3 + k4) [B] + k1 k4 k5 (k-2 + k3) [I]

            k1 k2 k3 [B]
  kcat/Km = --------------------------
            k-1 (k-2 + k3) + k2 k3 [B]

  B affects the rate, but isn't a linear inhibitor

  I is an uncompetitive inhibitor

        k4 k-5 (k-2 + k3) + k2 k-5 (k3 + k4) [B]
  Kiu = ----------------------------------------
        k4 k5 (k-2 + k3)

Kinetic constants for A when B and I are plentiful

  There are none, since the rate depends on how B and I compare as they grow.
