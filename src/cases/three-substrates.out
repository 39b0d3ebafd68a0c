Rate law (v is the net release of P, and [E]t is the total enzyme)

           k1 k2 k3 k4 k5 [A] [B] [C]
  v/[E]t = --------------------------------
           k-1 k-2 k4 k5
           + k1 k-2 k4 k5 [A]
           + k-1 k3 k4 k5 [C]
           + k-1 k-2 k4 k-5 [Q]
           + k1 k2 k4 k5 [A] [B]
           + k1 k3 k4 k5 [A] [C]
           + k2 k3 k4 k5 [B] [C]
           + k-1 k3 k4 k-5 [C] [Q]
           + k1 k2 k3 (k4 + k5) [A] [B] [C]
           + k2 k3 k4 k-5 [B] [C] [Q]

Share of the enzyme in each state

  E    = (k-1 k-2 k4 k5 + k-1 k3 k4 k5 [C] + k2 k3 k4 k5 [B] [C]) / D
  EA   = (k1 k-2 k4 k5 [A] + k1 k3 k4 k5 [A] [C]) / D
  EAB  = k1 k2 k4 k5 [A] [B] / D
  EABC = k1 k2 k3 k5 [A] [B] [C] / D
  EQ   = (k-1 k-2 k4 k-5 [Q]
         + k-1 k3 k4 k-5 [C] [Q]
         + k1 k2 k3 k4 [A] [B] [C]
         + k2 k3 k4 k-5 [B] [C] [Q]) / D

  D    = k-1 k-2 k4 k5
         + k1 k-2 k4 k5 [A]
         + k-1 k3 k4 k5 [C]
         + k-1 k-2 k4 k-5 [Q]
         + k1 k2 k4 k5 [A] [B]
         + k1 k3 k4 k5 [A] [C]
         + k2 k3 k4 k5 [B] [C]
         + k-1 k3 k4 k-5 [C] [Q]
         + k1 k2 k3 (k4 + k5) [A] [B] [C]
         + k2 k3 k4 k-5 [B] [C] [Q]

Limiting rate when A, B and C are plentiful

            k4 k5
  v/[E]t -> ---------
            (k4 + k5)

Limiting rate when B and C are plentiful

            k1 k4 k5 [A]
  v/[E]t -> -------------------------------------
            k4 k5 + k1 (k4 + k5) [A] + k4 k-5 [Q]

Kinetic constants for A

  v/[E]t = kcat [A] / (Km + [A])

         k2 k3 k4 k5 [B] [C]
  kcat = -----------------------------------------------------------------
         k-2 k4 k5 + k2 k4 k5 [B] + k3 k4 k5 [C] + k2 k3 (k4 + k5) [B] [C]

       k-1 k-2 k4 k5
       + k-1 k3 k4 k5 [C]
       + k-1 k-2 k4 k-5 [Q]
       + k2 k3 k4 k5 [B] [C]
       + k-1 k3 k4 k-5 [C] [Q]
       + k2 k3 k4 k-5 [B] [C] [Q]
  Km = ----------------------------
       k1 k-2 k4 k5
       + k1 k2 k4 k5 [B]
       + k1 k3 k4 k5 [C]
       + k1 k2 k3 (k4 + k5) [B] [C]

            k1 k2 k3 k5 [B] [C]
  kcat/Km = -----------------------
            k-1 k-2 k5
            + k-1 k3 k5 [C]
            + k-1 k-2 k-5 [Q]
            + k2 k3 k5 [B] [C]
            + k-1 k3 k-5 [C] [Q]
            + k2 k3 k-5 [B] [C] [Q]

  B affects the rate, but isn't a linear inhibitor

  C affects the rate, but isn't a linear inhibitor

  Q is a competitive inhibitor

        k5
  Kic = ---
        k-5

Kinetic constants for A when B and C are plentiful

  v/[E]t = kcat [A] / (Km + [A])

         k4 k5
  kcat = ---------
         (k4 + k5)

       k4 k5 + k4 k-5 [Q]
  Km = ------------------
       k1 (k4 + k5)

            k1 k5
  kcat/Km = ------------
            k5 + k-5 [Q]

  Q is a competitive inhibitor

        k5
  Kic = ---
        k-5
