With [Q] = 0, [P] = 0

Rate law (v is the net release of Q, and [E]t is the total enzyme)

           k1 k2 k3 k4 [A] [B]
  v/[E]t = ---------------------------------------------------------------------
           k1 k2 (k-3 + k4) [A] + k3 k4 (k-1 + k2) [B] + k1 k3 (k2 + k4) [A] [B]

Share of the enzyme in each state

  E  = k3 k4 (k-1 + k2) [B] / D
  EA = k1 k3 k4 [A] [B] / D
  F  = k1 k2 (k-3 + k4) [A] / D
  FB = k1 k2 k3 [A] [B] / D

  D  = k1 k2 (k-3 + k4) [A] + k3 k4 (k-1 + k2) [B] + k1 k3 (k2 + k4) [A] [B]

Limiting rate when B is plentiful

            k1 k2 k4 [A]
  v/[E]t -> --------------------------------
            k4 (k-1 + k2) + k1 (k2 + k4) [A]

Limiting rate when A is plentiful

            k2 k3 k4 [B]
  v/[E]t -> --------------------------------
            k2 (k-3 + k4) + k3 (k2 + k4) [B]

Kinetic constants for A

  v/[E]t = kcat [A] / (Km + [A])

         k2 k3 k4 [B]
  kcat = --------------------------------
         k2 (k-3 + k4) + k3 (k2 + k4) [B]

       k3 k4 (k-1 + k2) [B]
  Km = --------------------------------------
       k1 k2 (k-3 + k4) + k1 k3 (k2 + k4) [B]

            k1 k2
  kcat/Km = ----------
            (k-1 + k2)

  B affects the rate, but isn't a linear inhibitor

Kinetic constants for A when B is plentiful

  v/[E]t = kcat [A] / (Km + [A])

         k2 k4
  kcat = ---------
         (k2 + k4)

       k4 (k-1 + k2)
  Km = -------------
       k1 (k2 + k4)

            k1 k2
  kcat/Km = ----------
            (k-1 + k2)

Kinetic constants for B

  v/[E]t = kcat [B] / (Km + [B])

         k1 k2 k4 [A]
  kcat = --------------------------------
         k4 (k-1 + k2) + k1 (k2 + k4) [A]

       k1 k2 (k-3 + k4) [A]
  Km = --------------------------------------
       k3 k4 (k-1 + k2) + k1 k3 (k2 + k4) [A]

            k3 k4
  kcat/Km = ----------
            (k-3 + k4)

  A affects the rate, but isn't a linear inhibitor

Kinetic constants for B when A is plentiful

  v/[E]t = kcat [B] / (Km + [B])

         k2 k4
  kcat = ---------
         (k2 + k4)

       k2 (k-3 + k4)
  Km = -------------
       k3 (k2 + k4)

            k3 k4
  kcat/Km = ----------
            (k-3 + k4)
